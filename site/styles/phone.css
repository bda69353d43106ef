/* On a narrow screen, the panel goes under the board and the page scrolls. */

@media screen and (max-width: 860px) {
  .top { gap: 0 }
  .top h1 { flex: 1; font-size: 0.85rem; line-height: 1.1; white-space: normal }
  .top [role="tablist"] { order: 1; width: 100%; gap: 0.5rem; justify-content: space-between }
  .top [role="tab"] { font-size: 0.8rem }

  .summary { flex-wrap: wrap; gap: 0.4rem }
  .summary input { width: 100% }
  .summary dl { flex-wrap: wrap; gap: 0.1rem 1.1rem; font-size: 0.85rem }

  .workspace { align-content: start }
  .tools { flex-wrap: wrap; justify-content: space-between }
  .tools label { font-size: 0.8rem }
  .tools p { order: 1; flex-basis: 100% }
  .plan-frame { flex: none; height: 78vw }
  .legend { bottom: auto; top: 0.2rem }
  .joints .segmented { order: 1 }
  .elevation { max-height: none }
  .plan.marks { margin-block: 0.75rem; overflow: visible }
  .board .listing { max-height: 60dvh }
  .panel { border-left: 0 }
}
