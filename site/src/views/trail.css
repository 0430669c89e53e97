nav.trail { padding: 0.75rem }
.map { position: relative; padding-left: 2rem }
.map > svg { position: absolute; inset: 0; width: 2.25rem; height: 100% }

path { fill: none; stroke-width: 1.75; vector-effect: non-scaling-stroke }
.misused { stroke: var(--red); stroke-dasharray: 5 3 }
.spread { stroke: var(--amber); stroke-width: 2.25 }
.holds_up { stroke: var(--muted-foreground); stroke-dasharray: 1.5 3 }

/* The rows have to be equally high for the arcs to meet them. */
.stop { display: flex; align-items: center; gap: 0.6rem; width: 100%; height: 2.6rem; padding: 0 0.25rem; text-align: start }
.stop:hover { background: var(--muted) }
.words { display: grid; flex: 1; min-width: 0 }
.words > * { overflow: clip visible; min-width: 0; white-space: nowrap; text-overflow: ellipsis; line-height: 1.2 }
.words small { color: var(--tone); font-weight: 600 }
.value { font-family: var(--font-book); font-size: 1.06rem }
.place { color: var(--muted-foreground) }

.legend { margin: 0.5rem 0 0; padding: 0.6rem 0.25rem 0; border-top: 1px solid var(--border); font-size: 0.8rem; color: var(--muted-foreground) }
.legend li { display: flex; align-items: center; gap: 0.6rem; margin: 0 }
.legend svg { width: 1.5rem }
