.overview { position: relative; margin-top: 0.3rem }
svg { display: block; width: 100%; height: 42px; overflow: visible }
.band { fill: var(--depth) }
.ticks { stroke-width: 1px; vector-effect: non-scaling-stroke }
.timers { stroke: var(--ink) }
.turns { stroke: var(--reader) }
.radio { stroke: var(--radio); stroke-width: 2.5px }

.in-view { position: absolute; top: -2px; height: 47px; border: 1px solid color-mix(in srgb, var(--deadline) 55%, transparent); border-radius: 3px; background: color-mix(in srgb, var(--deadline) 8%, transparent) }
.needle { position: absolute; top: -5px; height: 52px; width: 2px; margin-left: -1px; background: var(--deadline) }
.needle::before { content: ""; position: absolute; top: -3px; left: -4px; border: 5px solid transparent; border-top: 7px solid var(--deadline) }

/* The slider is unseen, and its thumb has no width, so that its scale is the drawing's. */
.seek { position: absolute; inset: 0; width: 100%; height: 100%; margin: 0; padding: 0; opacity: 0; cursor: ew-resize; appearance: none }
.seek::-webkit-slider-thumb { appearance: none; width: 1px; height: 60px; border: 0 }
.seek::-moz-range-thumb { width: 1px; height: 60px; border: 0 }
.overview:has(.seek:focus-visible) { outline: 2px solid var(--ring); outline-offset: 4px; border-radius: 2px }

.hours { position: relative; height: 1.2rem; margin-top: 3px; font-size: 0.72rem; color: var(--muted-foreground); pointer-events: none }
.hours span { position: absolute; translate: -50% }
