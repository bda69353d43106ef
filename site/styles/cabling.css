/* The data and power tabs. Each chain is drawn in its own `color`. */

.elevation { flex: none; max-height: 62%; padding: 0.75rem 1rem; overflow: auto }
.elevation svg { display: block; width: 100%; margin-inline: auto; overflow: visible; cursor: pointer; user-select: none }
.elevation .drawing { cursor: crosshair; touch-action: none }
:is(.elevation, .strips) text { dominant-baseline: central; text-anchor: middle; pointer-events: none }
.elevation svg:focus:not(:focus-visible) { outline: none }
#tile-cursor { fill: none; stroke-width: 3 }
:focus-visible > #tile-cursor { stroke: var(--foreground) }
.rulers { fill: var(--muted-foreground); font-size: 16px }

.chain { fill: currentColor; transition: opacity 0.15s }
.chain.dimmed { opacity: 0.35 }
.chain path { fill-opacity: 0.2 }
.chain polyline { fill: none; stroke: currentColor; stroke-width: 3.5; stroke-linejoin: round }
.chain text { fill: #0a0d13; font-size: 17px; font-weight: 700 }
.chain text.long { font-size: 13px }

.seams { stroke: var(--foreground); stroke-width: 3; stroke-dasharray: 9 5 }
.slice-name { fill: var(--foreground) }
.slice-name text { fill: var(--backdrop); font-weight: 700 }

.chain-name { display: flex; align-items: center; gap: 0.5rem; font-weight: 600 }
.chain-name::before { content: ""; width: 0.7rem; height: 0.7rem; border-radius: 3px; background: currentColor }
.chain-name span { color: var(--foreground) }
tr:has(.chain-name[aria-pressed="true"]) { --row-background: var(--muted) }

/* The figure goes at the right, under the column's heading. */
.load { display: inline-flex; flex-direction: row-reverse; align-items: center; gap: 0.4rem; max-width: 100%; white-space: nowrap }
.load > span { flex: none; min-width: 4.8rem }
.load meter { width: 2rem; min-width: 0 }
.load small { flex: none; width: 2.2rem }
