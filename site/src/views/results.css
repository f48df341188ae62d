.sheet { display: grid; grid-template-columns: minmax(0, 1fr) 22rem; align-items: start; gap: 1rem; padding: 0.25rem 0.85rem 0.85rem; }
.sheet.long { grid-template-columns: minmax(0, 1fr); }
.legend { flex: 1 1 20rem; }

/* A score with a code or a long fraction would be cut off, so it may go under its code. */
.score-table :global(td:has(.code, .fraction)) { padding-block: 0; padding-inline-start: 0; white-space: normal; }

/* A row keeps room for a tag even if it has none, so that the nets line up on a phone. */
.next { width: 4.5rem; }

@media (max-width: 960px) {
  .sheet { grid-template-columns: minmax(0, 1fr); }
}
