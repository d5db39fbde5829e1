.chore { display: inline-flex; align-items: center; gap: 0.35rem; color: var(--ink); overflow-wrap: anywhere; white-space: normal }
.chore :global(svg) { flex: none; width: 13px; height: 13px; color: var(--radio) }
.forced { display: inline-grid; grid-template-columns: 6rem 2.2rem; align-items: center; text-align: right }
.track span { display: block; height: 9px; border-radius: 0 2px 2px 0; background: var(--deadline); transition: width 0.3s }
