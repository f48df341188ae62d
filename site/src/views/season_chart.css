.picker { display: flex; align-items: center; gap: 0.5rem; }
.chart { padding: 0.75rem; border: 1px solid var(--border); border-radius: var(--radius); background: var(--card); overflow-x: auto; }
.story { margin: 0.75rem 0 0; text-align: center; }
svg { display: block; width: 100%; max-width: none; font-size: 13px; }

.band rect { fill: var(--metal); opacity: 0.15; }
.band text { fill: var(--metal-text); font-family: var(--font-heading); font-size: 15px; font-weight: 700; text-anchor: middle; }
.heading, .date { fill: var(--foreground); font-weight: 600; text-anchor: middle; }
.date { fill: var(--muted-foreground); font-size: 12px; font-weight: 400; }

.track { cursor: pointer; }
.leg { fill: none; stroke: var(--muted-foreground); stroke-width: 1.5; opacity: 0.3; transition: opacity 150ms, stroke-width 150ms; }
.leg.up { stroke: var(--up); stroke-width: 2; opacity: 0.6; }
.leg.down { stroke: var(--down); stroke-width: 2; opacity: 0.55; }
.leg.proposed { stroke-dasharray: 7 5; }
.track:hover .leg { stroke-width: 3.5; opacity: 1; }
.track.followed .leg { stroke: var(--primary-text); stroke-width: 4.5; opacity: 1; }

.stop circle { fill: var(--metal); stroke: var(--card); stroke-width: 1.5; }
.stop.hollow circle { fill: var(--card); stroke: var(--metal); stroke-width: 2.5; }
.stop text { fill: #16202b; font-size: 11px; font-weight: 700; text-anchor: middle; dominant-baseline: central; }
.followed .stop circle { stroke: var(--primary-text); stroke-width: 3; }

.name { fill: var(--foreground); dominant-baseline: central; }
.name.before { text-anchor: end; }
.track:hover .name, .followed .name { fill: var(--primary-text); font-weight: 700; }

.not-taken { fill: none; stroke: #e09a12; stroke-width: 3; }
.not-taken path { stroke-dasharray: 1 6; stroke-linecap: round; }
