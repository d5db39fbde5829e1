.reasons { display: grid; grid-template-columns: minmax(0, 1fr) minmax(0, 1fr) minmax(0, 1.25fr); gap: 1rem }
@media (max-width: 52rem) { .reasons { grid-template-columns: minmax(0, 1fr) } }

/* A least height keeps the page from jumping at each step. */
.reason { display: flex; flex-direction: column; gap: 0.45rem; min-height: 16.5rem; padding-block: 0.8rem; font-size: 0.92rem }
h2 { display: flex; align-items: center; gap: 0.5rem }
.ordinal { display: grid; place-content: center; width: 1.35rem; height: 1.35rem; border-radius: 50%; background: var(--ink); color: var(--sheet); font: 600 0.78rem var(--font-sans) }
p { margin: 0; min-height: 3lh; overflow-wrap: anywhere }
.urgent { color: var(--deadline); font-weight: 600 }
.reader { color: var(--reader) }
.radio { color: var(--radio) }

ul { margin: 0; padding: 0; list-style: none }
li { display: flex; align-items: center; gap: 0.35rem; margin: 0; padding: 0.15rem 0; border-top: 1px solid color-mix(in srgb, var(--rule) 60%, transparent) }
li :global(svg) { flex: none; width: 13px; height: 13px; color: var(--radio) }
.who { overflow: hidden; text-overflow: ellipsis; white-space: nowrap }
.note { margin-left: auto; white-space: nowrap }
li:not(.urgent) .note, .waiting { color: var(--muted-foreground) }
.waiting { font-style: italic }
button { align-self: start; min-height: 0; max-width: 100%; padding: 0; font-size: inherit; white-space: normal; overflow-wrap: anywhere }
