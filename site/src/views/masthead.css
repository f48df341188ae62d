.masthead {
  position: relative;
  overflow: hidden;
  color: #f2f8fd;
  background: linear-gradient(170deg, #0a1f38 10%, #164a76 75%, #2f78a8);
}

.inner {
  position: relative;
  display: flex;
  flex-wrap: wrap;
  align-items: start;
  justify-content: space-between;
  gap: 0.75rem 1rem;
  box-sizing: border-box;
  max-width: var(--page-width);
  min-height: 8.25rem;
  margin-inline: auto;
  padding: 1.1rem var(--page-gutter) 0;
}

hgroup { flex: 1 1 16rem; min-width: 0; }
hgroup p { margin: 0; color: #9fd0f0; font-size: 0.75rem; font-weight: 600; letter-spacing: 0.14em; text-transform: uppercase; }
h1 { margin: 0; color: inherit; font-size: clamp(1.25rem, 3.4vw, 1.9rem); overflow-wrap: anywhere; }

.screens { display: flex; background: none; flex: 0 0 100%; align-self: end; gap: 1.4rem; min-width: 0; border: 0; box-shadow: none; overflow-x: auto; }
.screens :global([role="tab"]) { flex: none; color: #bcd9ee; font-size: 0.95rem; }
.screens :global([aria-selected="true"]) { color: #fff; }

.lake { position: absolute; left: calc(50% - 12rem); bottom: 0; width: 100rem; max-width: none; height: 8.25rem; mask-image: linear-gradient(90deg, transparent, #000 11rem); }
.shore { fill: #0c2a48; opacity: 0.7; }
.ice { fill: #a9d6f2; opacity: 0.3; }
.tracks { stroke: #fff; opacity: 0.35; }
.sail { fill: var(--metal); }
.battens { stroke: #0a1f38; opacity: 0.25; }
.hull { fill: #f2f8fd; }
.rig { fill: none; stroke: #f2f8fd; stroke-width: 1.3; stroke-linecap: round; }

/* The boats sail between the name and the toolbar, and fade when there's no room for them there. */
@media (min-width: 1301px) {
  hgroup { max-width: calc(50% - 2rem); }
}

@media (max-width: 1300px) {
  .lake { left: calc(100% - 30rem); opacity: 0.2; }
}

@media (max-width: 560px) {
  .lake { display: none; }
  .inner { gap: 0.4rem; padding-top: 0.75rem; }
  .screens { display: grid; grid-template-columns: repeat(4, auto); gap: 0; }
}
