@import "stet/look";

@palette { color: #1769a6; gray: cool }

:root {
  --font-heading: "Iowan Old Style", "Palatino Linotype", Palatino, Georgia, serif;
  --radius: 0.6rem;
  --page-width: 88rem;
  --page-gutter: clamp(0.75rem, 2vw, 1.75rem);
  --ice: light-dark(#edf4f9, #0b1520);
  --up: light-dark(#0e7247, #5fd6a0);
  --down: light-dark(#b3321f, #ff9684);
  --notice: light-dark(#8a5200, #f5c56b);
}

html, body { background: var(--ice); }
main { box-sizing: border-box; max-width: var(--page-width); margin-inline: auto; padding: 1rem var(--page-gutter) 3rem; }
[role="tabpanel"] { margin: 0; padding: 0; }

/* Whatever has a fleet's name as a class is colored by these. */
.gold { --metal: #edbd45; --metal-text: light-dark(#7d5a00, #f0c75e); }
.silver { --metal: #bcc9d6; --metal-text: light-dark(#4a5b6d, #c3cfdb); }
.bronze { --metal: #dc9866; --metal-text: light-dark(#8a4719, #e5a678); }

.fleets { display: grid; grid-template-columns: repeat(auto-fit, minmax(min(16.5rem, 100%), 1fr)); gap: 0.85rem; }
.hint { margin: 0.85rem; color: var(--muted-foreground); font-size: 0.875rem; }

.fleet-card {
  display: flex;
  flex-direction: column;
  min-width: 0;
  border: 1px solid var(--border);
  border-top: 4px solid var(--metal, var(--border));
  border-radius: var(--radius);
  background: var(--card);
}

.fleet-heading {
  display: flex;
  align-items: baseline;
  justify-content: space-between;
  gap: 0.5rem;
  padding: 0.55rem 0.85rem 0.45rem;
  background: linear-gradient(color-mix(in srgb, var(--metal, var(--border)) 24%, transparent), transparent);

  h2 { margin: 0; color: var(--metal-text); font-family: var(--font-heading); font-size: 1.3rem; }
  small { color: var(--muted-foreground); }
}

.sailor {
  display: grid;
  flex: 1;
  min-width: 0;
  line-height: 1.2;
  text-align: start;

  .name { overflow: hidden; font-weight: 550; text-overflow: ellipsis; white-space: nowrap; }
  small { overflow: hidden; color: var(--muted-foreground); font-size: 0.72rem; text-overflow: ellipsis; white-space: nowrap; }
}

/* A list of sailors that can be dragged. */
.boats {
  display: flex;
  flex-direction: column;
  gap: 0.3rem;
  margin: 0;
  padding: 0.4rem 0.6rem 0.7rem;

  > li { display: flex; align-items: center; gap: 0.45rem; min-height: 2.7rem; padding: 0.15rem 0.3rem; }

  &:not(:has(li))::before {
    padding: 0.75rem;
    border: 1px dashed var(--input);
    border-radius: var(--radius);
    color: var(--muted-foreground);
    font-size: 0.85rem;
    text-align: center;
  }
}

/* A fleet's table of scores or the championship's, and the key above it. */
.score-table { --background: var(--card); --row-background: var(--card); font-variant-numeric: tabular-nums; }
.legend { margin: 0; color: var(--muted-foreground); font-size: 0.85rem; }

.fraction { font-size: 0.72em; white-space: nowrap; }

.move {
  display: inline-flex;
  flex: none;
  align-items: center;
  gap: 0.1rem;
  padding: 0.1rem 0.45rem;
  border-radius: 1rem;
  background: color-mix(in srgb, currentColor 12%, transparent);
  font-size: 0.75rem;
  font-weight: 650;
  white-space: nowrap;

  &.up { color: var(--up); }
  &.down { color: var(--down); }
  &.held { color: var(--notice); }
}

.berth-dots {
  display: flex;
  flex-wrap: wrap;
  gap: 0.25rem;
  padding: 0 0.85rem 0.35rem;

  i { width: 1.1rem; height: 0.35rem; border-radius: 1rem; box-shadow: inset 0 0 0 1px var(--metal); }
  .taken { background: var(--metal); }
}

/* The heading of a screen, with its main button. */
.lead {
  display: flex;
  flex-wrap: wrap;
  align-items: center;
  justify-content: space-between;
  gap: 0.5rem 1rem;
  margin: 0.25rem 0 1rem;

  h2 { margin: 0; font-family: var(--font-heading); font-size: 1.45rem; }
  p { max-width: 50rem; margin: 0; color: var(--muted-foreground); }
}

/* A card on the scorer's desk. */
.note {
  display: grid;
  grid-template-columns: minmax(0, 1fr);
  gap: 0.55rem;
  padding: 0.75rem 0.85rem 0.85rem;
  border: 1px solid var(--border);
  border-radius: var(--radius);
  background: var(--card);
  overflow-wrap: anywhere;

  h2 { display: flex; align-items: center; gap: 0.4rem; margin: 0; font-size: 0.95rem; }
  h2 svg { flex: none; }
  p, li { margin: 0; }
  ul { display: grid; gap: 0.5rem; margin: 0; padding: 0; list-style: none; }
  ul:not(:has(li)) { display: none; }
  small { color: var(--muted-foreground); }

  &.attention { border-color: color-mix(in srgb, var(--notice) 45%, transparent); background: color-mix(in srgb, #f5b83d 11%, var(--card)); }
  &.attention h2 { color: var(--notice); }
}

.fleet-name { color: var(--metal-text); }

/* Once a weekend's sheet has been drawn, it's all that is printed, unless a dialog is open. */
@media print {
  :is(html, body):has(.printout) { background: #fff; }
  :has(> .printout):not(:has(dialog[open])) > :not(.printout) { display: none !important; }
}
