h3 { margin: 0.25rem 0.85rem 0; color: var(--muted-foreground); font-family: var(--font-sans); font-size: 0.7rem; letter-spacing: 0.1em; text-transform: uppercase; }

.order:not(:has(:global(li)))::before { content: "Drag sailors here as they finish"; }
.pits { flex: 1; }
.pits:not(:has(:global(li)))::before { content: "Everyone started"; }

.place, .code { display: grid; flex: none; place-items: center; width: 2rem; height: 1.7rem; border-radius: 0.4rem; font-weight: 700; }
.place { color: #16202b; background: var(--metal); }
.code { color: var(--muted-foreground); background: var(--muted); font-size: 0.68rem; }
.code.disqualified { color: var(--down); background: color-mix(in srgb, var(--down) 14%, transparent); }
.protested { flex: none; color: var(--down); fill: currentColor; }
