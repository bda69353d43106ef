/* The stage plan. */

.plan-frame { position: relative; flex: 1; min-height: 20rem }

.plan {
  position: absolute;
  width: 100%;
  height: 100%;
  outline-offset: -2px;
  touch-action: none;
  user-select: none;
}

.plan:focus:not(:focus-visible) { outline: none }

/* Labels and handles are enlarged where the drawing is small, and reduced where it's large. */
.plan .pin { scale: var(--pin, 1) }
@media screen and ((max-width: 1200px) or (max-height: 760px)) { .plan { --pin: 1.25 } }
@media screen and (max-width: 600px) { .plan { --pin: 1.9 } }
@media screen and (min-width: 1800px) and (min-height: 1100px) { .plan { --pin: 0.7 } }

.plan text { fill: var(--muted-foreground); font-size: 12px; text-anchor: middle; pointer-events: none }
.plan polyline { fill: none; stroke-linejoin: round }

.boards { fill: var(--boards); stroke: var(--outline); stroke-width: 2 }
.floor .grid { stroke: var(--hairline) }
.center-line { stroke: var(--outline); stroke-dasharray: 12 5 2 5 }

.glow { stroke: var(--light); opacity: 0.3; filter: blur(9px); pointer-events: none }
.area-tiles polygon { fill: var(--light); stroke: var(--light); stroke-width: 0.5 }
.area-supports polygon { fill: var(--steel); fill-opacity: 0.45; stroke: var(--steel) }
.area-service polygon { fill: var(--walkway); fill-opacity: 0.09 }
.plan polygon.faulty { fill: var(--fault); stroke: var(--fault) }
.area-service polygon.faulty { fill-opacity: 0.28; stroke: none }

.obstacle polygon { fill: var(--outline); stroke: var(--steel); stroke-width: 1.5 }

.movable { cursor: move }
.stem { stroke: var(--outline); stroke-dasharray: 2 3 }
.knob { cursor: grab }
.knob circle { fill: var(--backdrop); stroke: var(--tape); stroke-width: 1.5 }
.knob path { fill: none; stroke: var(--tape); stroke-width: 1.7; stroke-linecap: round }
.knob:hover circle { fill: var(--tape) }
.knob:hover path { stroke: var(--backdrop) }

.joint { cursor: pointer }
.joint .reach { fill: transparent }
.joint .dot { fill: var(--backdrop); stroke: var(--light); stroke-width: 1.5 }
.joint text { fill: var(--foreground); font-weight: 600; opacity: 0 }
.joint:is(:hover, .selected) text { opacity: 1 }
.joint:is(:hover, .selected) .dot { scale: 1.5 }
.joint.selected .dot { fill: var(--tape); stroke: var(--backdrop) }
.joint.selected text { fill: var(--tape) }

.sightlines { fill: #fff; fill-opacity: 0.045; stroke: #fff; stroke-opacity: 0.14; pointer-events: none }
#camera, #actor { --tape: #d9dee8 }

.sketching, .sketching .movable:not(.obstacle) { cursor: crosshair }
.guide { stroke: var(--tape); stroke-width: 1.5; stroke-dasharray: 6 4; pointer-events: none }
.guide-handle { fill: var(--tape); stroke: var(--backdrop); stroke-width: 3; cursor: grab }

.legend {
  position: absolute;
  bottom: 0.4rem;
  left: 1rem;
  display: flex;
  gap: 0.8rem;
  color: var(--muted-foreground);
  font-size: 0.72rem;
  pointer-events: none;
}

.legend span::before { content: "■ "; color: var(--steel) }
.legend .tiles::before { color: var(--light) }
.legend .service::before { color: color-mix(in srgb, var(--walkway) 45%, transparent) }
