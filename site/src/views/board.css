.board { display: grid; grid-template-columns: minmax(0, 1fr) 19rem; align-items: start; gap: 0.85rem; }
.protests { display: grid; gap: 0.85rem; margin-bottom: 0.75rem; }
.races { display: flex; flex-wrap: wrap; align-items: center; gap: 0.25rem 0.5rem; margin-bottom: 0.75rem; }
.races :global([role="tablist"]) { max-width: 100%; overflow-x: auto; }

@media (max-width: 1240px) {
  .board { grid-template-columns: minmax(0, 1fr); }
}
