.overall { gap: 1rem; padding: 0.25rem 0.85rem 0.85rem; border-top-color: var(--primary); }
.scores { --background: var(--card); --row-background: var(--card); font-variant-numeric: tabular-nums; }

/* Ten weekends fit across, so a score that's too long for its column goes under its code. */
.scores :global(td:has(.outing)) { padding-block: 0; padding-inline-start: 0; }
.outing { display: block; line-height: 1.1; white-space: normal; }
.outing:not(.unranked) { --code-color: var(--metal-text); }
.unranked { --code-color: var(--primary-text); }
.legend { margin: 0; color: var(--muted-foreground); font-size: 0.85rem; }
.ties { display: grid; grid-template-columns: repeat(auto-fill, minmax(min(20rem, 100%), 1fr)); align-items: start; gap: 0.5rem; }
