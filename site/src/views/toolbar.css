.toolbar { display: flex; background: none; align-items: center; gap: 0.15rem; }
.toolbar :global(.ghost) { color: #dcecf8; }
.small { margin-inline-start: 0.4rem; }
