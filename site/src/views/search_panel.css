#search { align-content: start; outline: none; scroll-margin: 0.75rem }
hgroup, p { margin: 0 }
.controls { display: flex; flex-wrap: wrap; align-items: end; gap: 0.75rem 2rem }
form { display: flex; flex-flow: row wrap; align-items: end; gap: 0.5rem; margin: 0 }
form :global(label) { width: 8.5rem; gap: 0.15rem; margin: 0; font-size: 0.8rem; font-weight: 400; color: var(--muted-foreground) }
form :global(input) { width: 100%; min-width: 0; font-size: 1rem }
form button { align-self: end }
form p { flex-basis: 100% }
.empty { flex: 1; align-content: center; justify-content: center; border: 1px dashed var(--rule); border-radius: 8px }
.searching { display: grid; grid-template-columns: minmax(0, 30rem) auto; align-items: center; justify-content: start; gap: 0 1rem }
progress { width: 100% }

/* It stays in the page while it's empty, so that a screen reader announces what's put in it. */
[role="status"]:empty { position: absolute }
