/* The pixel map, the floor marks and the rental list. */

.picture { position: relative; flex: none; height: min(32dvh, 60vw); margin: 1rem }

/* The slices take the room that they need, up to about four rows, and the tiles have the rest. */
@media screen and (min-width: 861px) {
  .board .listing.slices { flex: none; min-height: 0; max-height: 22dvh }
}

.board > .alert { flex: none; margin: 0.75rem 1rem 0 }

.plan.marks { position: static; flex: none; height: auto; max-height: 52dvh; touch-action: auto }
.plan.marks text { font-size: 15px; paint-order: stroke; stroke: var(--boards); stroke-width: 4 }
.marks .face { stroke: var(--light); stroke-width: 2 }
.marks .foot { fill: none; stroke: var(--outline) }
.marks .tape polyline { stroke: var(--tape); stroke-dasharray: 7 4 }
.marks .tape text { fill: var(--tape); font-weight: 600 }

.cross { cursor: pointer }
.cross circle { fill: transparent }
.cross path { stroke: var(--foreground); stroke-width: 1.5 }
.cross:is(:hover, .chosen) circle { stroke: var(--tape); stroke-width: 2 }

.board .listing.rental { margin-top: 1rem }
.rental td.order { color: var(--primary-text); font-weight: 700 }
