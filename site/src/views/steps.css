.working { width: min(29rem, 100vw); max-width: 100vw; }
header { display: flex; align-items: start; justify-content: space-between; gap: 1rem; }
h2 { margin: 0; font-family: var(--font-heading); font-size: 1.5rem; overflow-wrap: anywhere; }
hgroup p { margin: 0; color: var(--metal-text); font-weight: 600; }

.steps { margin: 1rem 0 0; padding: 0; list-style: none; counter-reset: step; }
.steps > :global(li) { position: relative; display: grid; grid-template-columns: minmax(0, 1fr); gap: 0.35rem; margin: 0 0 0 0.8rem; padding: 0 0 1.15rem 1.4rem; border-left: 2px solid var(--metal); }
.steps > :global(li):last-child { border-color: transparent; }

.steps > :global(li)::before {
  content: counter(step);
  counter-increment: step;
  position: absolute;
  left: calc(-0.8rem - 1px);
  display: grid;
  place-items: center;
  width: 1.6rem;
  height: 1.6rem;
  border-radius: 50%;
  color: #16202b;
  background: var(--metal);
  font-size: 0.8rem;
  font-weight: 700;
}

.steps :global(h3) { display: flex; align-items: center; gap: 0.5rem; min-height: 1.6rem; margin: 0; font-size: 1rem; }
.steps :global(p) { margin: 0; }
.sum { font-size: 1.15rem; font-variant-numeric: tabular-nums; }

.score-line { display: grid; gap: 0.5rem; }
.race { grid-template-columns: 3.7rem 1fr auto; }
.race .when { font-variant-numeric: tabular-nums; }
.weekend { grid-template-columns: 6rem 1fr auto; }
.when, .dropped { color: var(--muted-foreground); }
.dropped b { text-decoration: line-through; }
