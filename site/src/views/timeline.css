.timeline { display: grid; grid-template-columns: clamp(6.5rem, 16%, 10.5rem) minmax(0, 1fr); --lane: 26px; --axis: 22px; user-select: none }

/* The names and the lanes share their rows, so a lane grows with a name that wraps. */
.names, .frame, .strip { display: grid; grid-row: span var(--rows); grid-template: subgrid / minmax(0, 1fr) }

.names { padding-right: 0.5rem; font-size: 0.86rem }
.names::before { content: "" }
.name { display: flex; align-items: center; gap: 0.3rem; width: 100%; height: auto; color: var(--ink) }
.name span { min-width: 0; padding-block: 3px; line-height: 1.15; text-align: start; white-space: normal; overflow-wrap: anywhere }
.name :global(svg) { flex: none; width: 13px; height: 13px; color: var(--radio) }
button.name { min-height: 0; padding: 0; border-radius: 0; font: inherit; justify-content: start; cursor: pointer }
.name[aria-pressed="true"] { font-weight: 700; background: none }
.name.reader { color: var(--reader) }
.depths div { height: 15px; padding-right: 0.4rem; border-right: 5px solid var(--depth); font-size: 0.72rem; line-height: 15px; text-align: right; color: var(--muted-foreground) }

.frame { overflow: hidden; overflow: clip; border-inline: 1px solid var(--rule) }
.strip { position: relative; cursor: pointer; transition: translate 0.35s ease, width 0.35s ease }
@media (prefers-reduced-motion: reduce) { .strip { transition: none } }
.strip > svg { display: block; position: relative; width: 100%; max-width: none; overflow: visible }
.axis { position: relative; height: var(--axis); font-size: 0.72rem; line-height: 16px; color: var(--muted-foreground) }
.axis div { position: absolute; translate: -50%; text-align: center; container-type: inline-size }
@container (max-width: 2.25rem) { .axis span { display: none } }
@media (max-width: 40rem) { .axis .minor { display: none } }
.lane { height: var(--lane); min-height: 100%; box-shadow: inset 0 1px color-mix(in srgb, var(--rule) 45%, transparent) }
.lane.chosen { background: color-mix(in srgb, var(--deadline) 6%, transparent) }

.strip > .wakeups { position: absolute; height: 100% }
.wakeups g { stroke: var(--ink); opacity: 0.3 }
.wakeups g.turn { stroke: var(--reader); opacity: 0.18 }
.wakeups .later { stroke-dasharray: 2 3 }
.wakeups .now { stroke: var(--deadline); stroke-width: 2 }
.wakeups .now.turn { stroke: var(--reader) }

.run { --mark: var(--ink); --tint: 13%; color: var(--mark) }
.run.radio { --mark: var(--radio) }
.run rect { fill: color-mix(in srgb, var(--mark) var(--tint), transparent); transition: fill 0.3s }
.run line { stroke: currentColor; opacity: 0.5 }
.run circle { fill: currentColor; r: 3px; transition: r 0.3s }
.run.done circle { opacity: 0.7 }
.run:is(.ahead, .waiting) circle { fill: var(--sheet); stroke: currentColor; stroke-opacity: 0.6 }
.run.waiting { --tint: 24% }
.run:is(.joining, .forcing) { --tint: 45% }
.run:is(.joining, .forcing) circle { r: 5.5px; stroke: var(--sheet); stroke-width: 1.5 }
.run.forcing { --mark: var(--deadline); --tint: 70% }
.run.forcing circle { r: 7px }

.pages { cursor: copy }
.pages:hover { background: color-mix(in srgb, var(--reader) 10%, transparent) }
/* Marks can be under a pixel apart, so an outline in the sheet's color would paint out the others. */
.pages circle { fill: var(--reader); stroke: transparent; cursor: pointer }
.pages .now { r: 6.5px }

/* Each pixel goes to one gap. A gap that's wide enough to spare its last leaves it clear, as a line. */
.sleep .gap { fill: var(--depth); shape-rendering: crispEdges; width: max(var(--length) - 1px, min(var(--length), 12px)) }
.sleep .now { fill: none; stroke: var(--deadline); stroke-width: 2.5 }

.legend { display: flex; flex-wrap: wrap; gap: 0.2rem 1rem; margin: 0; padding: 0; list-style: none; font-size: 0.78rem; color: var(--muted-foreground) }
.legend li { display: flex; align-items: center; gap: 0.35rem; margin: 0 }
.key { width: 8px; height: 8px; border-radius: 50%; background: var(--ink) }
.key.window { width: 22px; height: 10px; border-radius: 2px 0 0 2px; background: color-mix(in srgb, var(--ink) 15%, transparent); border-right: 1px solid var(--ink) }
.key.forces { width: 11px; height: 11px; background: var(--deadline) }
.key.uses-radio { background: var(--radio) }
.key.page { background: var(--reader) }
