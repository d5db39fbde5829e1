.loosener { display: flex; flex-direction: column; gap: 0.5rem }
select { width: 100% }
figure, p { margin: 0 }
figcaption, .setting span { font-size: 0.8rem; color: var(--muted-foreground) }

/* The margin is half the slider's thumb, which puts the marker right above it. */
.plot { position: relative; margin: 1.5rem 8px 0 }
svg { display: block; width: 100%; height: 6rem; overflow: visible }
.area { fill: color-mix(in srgb, var(--deadline) 11%, transparent) }
.line { fill: none; stroke: var(--deadline); stroke-width: 2; vector-effect: non-scaling-stroke }
.marker { position: absolute; width: 12px; height: 12px; translate: -50% -50%; border: 2px solid var(--sheet); border-radius: 50%; background: var(--ink) }
.marker b { position: absolute; bottom: 9px; left: 50%; translate: -50%; padding: 0 0.2rem; border-radius: 3px; background: var(--sheet); font-size: 0.82rem; line-height: 1.2 }

.slack { width: 100%; margin: 0 }
.setting { display: flex; align-items: baseline; justify-content: space-between; gap: 0.5rem; margin-top: -0.4rem }
.offers { display: flex; flex-wrap: wrap; align-items: center; gap: 0.4rem; min-height: 2rem; outline: none }
.offers button { flex: 1 }
