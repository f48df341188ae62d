.weekend { display: grid; grid-template-columns: 6rem 1fr auto; gap: 0.5rem; }
.when, .dropped { color: var(--muted-foreground); }
.dropped b { text-decoration: line-through; }
.sum { font-size: 1.15rem; font-variant-numeric: tabular-nums; }
