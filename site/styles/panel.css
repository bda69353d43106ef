/* The side panels. */

.panel { overflow-y: auto; border-left: 1px solid var(--border) }
.panel small { color: var(--muted-foreground); line-height: 1.4 }
.panel label { font-size: 0.8rem; font-weight: 400; gap: 0.2rem; min-width: 0 }
.panel .input input { width: 100%; min-width: 0 }

.group { margin: 0; padding: 0.75rem 1rem; border: 0; border-bottom: 1px solid var(--border); border-radius: 0 }
section.group, .group .contents { display: grid; gap: 0.6rem }
.group .contents { margin-top: 0.75rem }
.group h2 { margin: 0; font-size: 0.9rem }
.group p { margin: 0 }
.group summary { display: flex; align-items: center; gap: 0.6rem; min-height: 0; margin: 0; padding: 0 }
.group summary small { flex: 1; font-weight: 400 }

.panel .choice { display: flex; align-items: start; gap: 0.6rem; font-size: 0.9rem }
.choice small { display: block }

.fields { display: grid; grid-template-columns: 1fr 1fr; gap: 0.5rem }
.fields.three { grid-template-columns: 1fr 1fr 1fr }
.fields.four { grid-template-columns: repeat(4, 1fr) }

.obstacle-fields {
  display: grid;
  grid-template-columns: 1fr auto;
  gap: 0.4rem;
  padding-top: 0.6rem;
  border-top: 1px dashed var(--border);
}

.obstacle-fields .fields { grid-column: 1 / -1 }

.checks { display: grid; grid-template-columns: 1fr 1fr; gap: 0.35rem; margin: 0; padding: 0; list-style: none }
.checks li { display: flex; gap: 0.45rem; margin: 0; font-size: 0.85rem }
.checks svg { flex: none; margin-top: 0.15rem; color: var(--walkway) }
.checks .failed { grid-column: 1 / -1; order: -1 }
.checks .failed, .checks .failed svg { color: var(--fault) }
.checks small { display: block; color: var(--foreground) }

section.viewfinder { gap: 0.4rem; padding-top: 0 }
.viewfinder canvas { width: calc(100% + 2rem); max-width: none; height: auto; margin-inline: -1rem }
.viewfinder .row { flex-wrap: nowrap }
.viewfinder input { flex: 1; min-width: 0 }
.viewfinder select { width: auto }
.viewfinder .warning { color: var(--tape) }
