.ashore { --metal: var(--border); --metal-text: var(--muted-foreground); }
.members { flex: 1; }
.members:not(:has(:global(li)))::before { content: "Nobody yet"; }
.locked { flex: none; color: var(--muted-foreground); opacity: 0.7; }
