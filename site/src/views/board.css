.board { min-width: 0; }
.races { display: flex; flex-wrap: wrap; align-items: center; gap: 0.25rem 0.5rem; margin-bottom: 0.75rem; }
.races :global([role="tablist"]) { max-width: 100%; overflow-x: auto; }
