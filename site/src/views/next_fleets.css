ul { margin: 0; padding: 0.2rem 0.85rem 0.4rem; list-style: none; }
li { display: flex; align-items: center; gap: 0.5rem; margin: 0; padding: 0.55rem 0; }
li + li { border-top: 1px solid var(--border); }
.sailor small { font-size: 0.8rem; white-space: normal; }
.aftermath { display: grid; gap: 0.85rem; margin-top: 0.85rem; }
