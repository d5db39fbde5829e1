.page-turns { display: flex; flex-direction: column; gap: 0.5rem }
form { display: grid; grid-template-columns: auto 1fr 1fr; gap: 0.5rem; margin: 0 }
form :global(label) { min-width: 0; gap: 0.15rem; font-size: 0.8rem; font-weight: 400; color: var(--muted-foreground) }
form :global(input) { width: 100%; min-width: 0; padding-inline: 0.5rem; font-size: 0.95rem }
form button, form p { grid-column: 1 / -1; width: 100%; margin: 0 }

ul { max-height: 13rem; margin: 0; padding: 0; overflow-y: auto; list-style: none; outline: none }
li { display: flex; align-items: center; gap: 0.6rem; margin: 0; border-bottom: 1px solid var(--rule); font-size: 0.92rem }
li span { flex: 1 }
li .link { color: var(--reader); font-weight: 600 }
