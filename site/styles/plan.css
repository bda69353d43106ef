/* The stage plan. */

.plan { display: block; flex: 1; width: 100%; min-height: 0; user-select: none }

/* Labels and handles are enlarged where the drawing is small, and reduced where it's large. */
.plan .pin { scale: var(--pin, 1) }
@media screen and (max-width: 600px) { .plan { --pin: 1.9 } }
@media screen and (min-width: 1800px) and (min-height: 1100px) { .plan { --pin: 0.7 } }

.plan text { fill: var(--muted-foreground); font-size: 12px; text-anchor: middle; pointer-events: none }
.plan polyline { fill: none; stroke-linejoin: round }

.boards { fill: var(--boards); stroke: var(--outline); stroke-width: 2 }
.floor .grid { stroke: var(--hairline) }
.center-line { stroke: var(--outline); stroke-dasharray: 12 5 2 5 }

.glow { stroke: var(--light); opacity: 0.3; filter: blur(9px); pointer-events: none }
.area-tiles polygon { fill: var(--light); stroke: var(--light); stroke-width: 0.5 }
.area-supports polygon { fill: var(--steel); fill-opacity: 0.45; stroke: var(--steel) }
.area-service polygon { fill: var(--walkway); fill-opacity: 0.09 }
.plan polygon.faulty { fill: var(--fault); stroke: var(--fault) }
.area-service polygon.faulty { fill-opacity: 0.28; stroke: none }

.obstacle polygon { fill: var(--outline); stroke: var(--steel); stroke-width: 1.5 }
