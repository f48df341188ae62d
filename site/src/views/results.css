.sheet { display: grid; grid-template-columns: minmax(0, 1fr) 22rem; align-items: start; gap: 1rem; padding: 0.25rem 0.85rem 0.85rem; }
.sheet.long { grid-template-columns: minmax(0, 1fr); }
.ties { display: grid; grid-template-columns: repeat(auto-fill, minmax(min(20rem, 100%), 1fr)); align-items: start; gap: 0.5rem; }
.entrant { display: flex; gap: 0.9rem; }
.place { flex: none; width: 1.3rem; text-align: end; }
.who { min-width: 0; overflow: hidden; }
.scores { --background: var(--card); --row-background: var(--card); font-variant-numeric: tabular-nums; }
.link { font-weight: 550; text-decoration-color: var(--input); white-space: nowrap; }
.dropped { color: var(--muted-foreground); }
.code { color: var(--notice); font-size: 0.68rem; font-weight: 700; }
.legend { margin: 0; color: var(--muted-foreground); font-size: 0.85rem; }

@media (max-width: 960px) {
  .sheet { grid-template-columns: minmax(0, 1fr); }
}
