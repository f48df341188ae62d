.ties { display: grid; grid-template-columns: repeat(auto-fill, minmax(min(20rem, 100%), 1fr)); align-items: start; gap: 0.5rem; }
.tie { min-width: 0; margin: 0; padding: 0.5rem 0.75rem; border: 1px solid var(--border); border-radius: var(--radius); font-size: 0.85rem; }
summary { padding: 0; font-weight: 400; }
summary small { display: block; color: var(--muted-foreground); }
ol { display: grid; grid-template-columns: minmax(0, 1fr); gap: 0.5rem; margin: 0.6rem 0 0.2rem; padding-inline-start: 1.2rem; }

.comparison { margin-top: 0.25rem; overflow-x: auto; font-variant-numeric: tabular-nums; }
.scores { display: table-row; }
.who, .score { display: table-cell; padding: 0.12rem 0; white-space: nowrap; }
.who { padding-inline-end: 0.6rem; color: var(--muted-foreground); }
.score { min-width: 1.9rem; text-align: center; }

mark { padding: 0.1rem 0.45rem; border-radius: 0.3rem; color: inherit; background: var(--muted); font-weight: 700; }
.winner mark { color: var(--up); background: color-mix(in srgb, var(--up) 16%, transparent); }
