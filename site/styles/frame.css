/* The header, the summary, and the two columns that every tab has. */

.app {
  display: flex;
  flex-direction: column;
  min-height: 100dvh;
}

.top {
  display: flex;
  flex-wrap: wrap;
  align-items: center;
  gap: 0.25rem 1.5rem;
  padding: 0.4rem 1rem;
  border-bottom: 1px solid var(--border);
}

.top h1 {
  display: flex;
  align-items: center;
  gap: 0.5rem;
  margin: 0;
  font-size: 1rem;
  white-space: nowrap;
}

.top .actions { display: flex; margin-left: auto }
.top h1 svg { color: var(--primary-text) }

/* The end of the New menu. */
.replaced { max-width: min(22rem, 85vw); margin-top: 0.25rem; border-top: 1px solid var(--border) }
.replaced small { color: var(--muted-foreground) }
.replaced > small { display: block; padding: 0.4rem 0.55rem 0.15rem }
.replaced button { width: 100% }
.replaced button span { overflow: hidden; text-overflow: ellipsis; white-space: nowrap }
.replaced button small { flex: none; margin-left: auto; padding-left: 1rem }

.summary {
  display: flex;
  flex: none;
  align-items: center;
  gap: 1.5rem;
  padding: 0.45rem 1rem;
  overflow-x: auto;
  border-bottom: 1px solid var(--border);
  white-space: nowrap;
}

.summary dl { display: flex; gap: 2rem; margin: 0 }
.summary input { flex: none; width: 15.4rem; padding-block: 0; font-size: 1rem; font-weight: 600 }
.summary input:not(:hover, :focus) { border-color: var(--border); background: none }
.summary dt { color: var(--muted-foreground); font-size: 0.72rem }
.summary dd { margin: 0; font-weight: 600; font-variant-numeric: tabular-nums }

.top [role="tablist"] { margin: 0; border: 0; box-shadow: none }

.app > main { display: flex; flex: 1; min-height: 0 }
.workspace { display: grid; flex: 1; grid-template-columns: minmax(0, 1fr); margin: 0; padding: 0 }

.board {
  position: relative;
  display: flex;
  flex-direction: column;
  min-width: 0;
  min-height: 0;
  background: var(--backdrop);
}

/* The bar along the top of a board. */
.tools { display: flex; align-items: center; gap: 0.3rem 1rem; padding: 0.5rem 1rem 0 }
.tools .segmented { flex: none }
.tools label { white-space: nowrap }

/* A hint always has room for two lines, so the drawing doesn't shift when it changes mid-drag. */
.tools p { flex: 1; align-content: center; min-height: 2.4em; margin: 0; font-size: 0.85rem; line-height: 1.2 }

@media screen and (min-width: 861px) {
  .app { height: 100dvh }
  .workspace { grid-template: minmax(0, 1fr) / minmax(0, 1fr) 21.5rem }
}

/* A table that takes the rest of a board. */
.board .listing { flex: 0 1 auto; min-height: 9rem; margin: 0 1rem 1rem; overflow: auto; background: var(--background) }
.listing td { font-variant-numeric: tabular-nums; white-space: normal }
