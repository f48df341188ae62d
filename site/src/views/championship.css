.overall { gap: 1rem; padding: 0.25rem 0.85rem 0.85rem; border-top-color: var(--primary); }
.scores { --background: var(--card); --row-background: var(--card); font-variant-numeric: tabular-nums; }
.outing:not(.unranked) { --code-color: var(--metal-text); }
.unranked { --code-color: var(--primary-text); }
.legend { margin: 0; color: var(--muted-foreground); font-size: 0.85rem; }
.ties { display: grid; grid-template-columns: repeat(auto-fill, minmax(min(20rem, 100%), 1fr)); align-items: start; gap: 0.5rem; }
