.ashore { --metal: var(--border); --metal-text: var(--muted-foreground); }
.members { flex: 1; }
.members:not(:has(:global(li)))::before { content: "Nobody yet"; }
.locked { flex: none; color: var(--muted-foreground); opacity: 0.7; }
.offer { padding-inline: 0.6rem; outline: none; }
.promote { width: 100%; height: auto; min-height: 2rem; margin-top: 0.25rem; color: var(--up); white-space: normal; overflow-wrap: anywhere; }
