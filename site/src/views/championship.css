.overall { gap: 1rem; padding: 0.25rem 0.85rem 0.85rem; border-top-color: var(--primary); }

/* Ten weekends fit across, so a score that's too long for its column goes under its code. */
.score-table :global(td:has(.outing)) { padding-block: 0; padding-inline-start: 0; }
.outing { display: block; line-height: 1.1; white-space: normal; }
.outing:not(.unranked) { --code-color: var(--metal-text); }
.unranked { --code-color: var(--primary-text); }
