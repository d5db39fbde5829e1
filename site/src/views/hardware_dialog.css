.states { display: grid; grid-template-columns: auto 1fr 1fr 5.2rem; align-items: center; gap: 0.4rem 0.5rem }
.states small { align-self: end; color: var(--muted-foreground) }
.states :global(input) { width: 100%; min-width: 0; padding-inline: 0.45rem }
.depth { padding-left: 0.4rem; border-left: 5px solid var(--depth) }
.break-even { font-size: 0.86rem }
#between-pages { margin-top: -0.6rem }
