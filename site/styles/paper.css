/* A printout has the open tab's drawing and table, under the design's name and figures. */

@media screen {
  .paper-only, .strips { display: none }
}

@media print {
  .top, .tools, .panel, .joints, .listing .link { display: none }
  .app, .app > main, .workspace, .board { display: block; min-height: 0 }
  .summary, .summary dl { flex-wrap: wrap; gap: 0.4rem 1.2rem; overflow: visible }
  .summary input { width: 100%; padding: 0; border: 0; box-shadow: none; font-size: 1.4rem }
  .paper-only { margin: 0.4rem 1rem; text-align: center }

  .elevation { max-height: none; overflow: visible }
  .elevation svg { min-width: 0 !important }

  /* A wide wall's strips take the place of its drawing. They're all at one scale. */
  .elevation:has(+ .strips) { display: none }
  .strips figure { margin: 0; padding-block: 0.75rem; break-inside: avoid }
  .strips figure > svg { display: block; width: 100%; max-height: 85vh; overflow: visible }
  .strips figcaption { text-align: center }

  .chain polyline { stroke: color-mix(in srgb, currentColor, black 40%) }
  .plan.marks { max-height: none }
  .board .listing { overflow: visible }

  /* At full size, a data chain's line would wrap on A4. */
  .elevation ~ .listing { zoom: 0.88 }
}
