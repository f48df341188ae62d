.strip { display: flex; align-items: center; gap: 0.5rem; margin-bottom: 1rem; }
.weekend-tabs { display: flex; gap: 0.5rem; min-width: 0; padding: 2px; border: 0; box-shadow: none; overflow-x: auto; }

.weekend-tabs :global([role="tab"]) {
  display: grid;
  flex: none;
  gap: 0;
  justify-items: start;
  height: auto;
  margin: 0;
  padding: 0.4rem 0.85rem;
  border: 1px solid var(--border);
  border-radius: var(--radius);
  box-shadow: none;
}

.weekend-tabs :global([aria-selected="true"]) { border-color: var(--primary); background: var(--card); box-shadow: 0 0 0 1px var(--primary); }
strong { display: flex; align-items: center; gap: 0.35rem; scroll-margin-inline: 7rem; }
small { color: var(--muted-foreground); font-weight: 400; }
.flag { color: var(--notice); }
