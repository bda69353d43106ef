/* The buttons and the chart under the plan. */

.joints {
  display: grid;
  grid-template-columns: minmax(0, 1fr);
  gap: 0.4rem;
  padding: 0.5rem 1rem;
  border-top: 1px solid var(--border);
  background: var(--background);
}

.joints .chooser { display: flex; align-items: center }
.joints h2 { min-width: 7.5rem; margin: 0; font-size: 0.9rem; line-height: 1.15; text-align: center }
.joints h2 small { display: block; color: var(--muted-foreground); font-size: 0.72rem; font-weight: 400 }
.joints .segmented { max-width: 100%; overflow-x: auto }
.joints .segmented [aria-pressed="true"] { background: var(--primary); color: var(--primary-foreground) }

.bend-chart { display: grid; grid-template-columns: 2.6rem minmax(0, 1fr); height: 5.5rem }
.bend-chart .axis { position: relative; color: var(--muted-foreground); font-size: 0.7rem }
.bend-chart .axis span { position: absolute; right: 0.5rem; translate: 0 50% }

.bars { position: relative; display: flex; cursor: crosshair; touch-action: none; user-select: none }
.bars hr { position: absolute; inset-inline: 0; margin: 0; border-color: var(--hairline) }
.slot { position: relative; flex: 1; border-radius: 3px }
.slot:hover, .slot.selected { background: #ffffff12 }

.slot span {
  position: absolute;
  inset-inline: 14%;
  min-height: 2px;
  background: color-mix(in srgb, var(--bar, var(--light)) 28%, transparent);
  box-shadow: inset 0 2px var(--bar, var(--light));
}

.slot span.convex { box-shadow: inset 0 -2px var(--bar, var(--light)) }
.slot.selected { --bar: var(--tape) }
