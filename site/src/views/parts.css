/* A long name is cut short, so that it never pushes the net onto another line of a phone's card. */
.entrant { display: flex; gap: 0.9rem; contain: inline-size; }
.place { flex: none; width: 1.3rem; text-align: end; }
.who { min-width: 0; overflow: hidden; }
.link { font-weight: 550; text-decoration-color: var(--input); white-space: nowrap; }
.dropped { color: var(--muted-foreground); }
.code { color: var(--code-color, var(--notice)); font-size: 0.68rem; font-weight: 700; }
