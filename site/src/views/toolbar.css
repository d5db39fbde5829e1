.masthead { display: flex; flex-wrap: wrap; align-items: center; justify-content: space-between; gap: 0.5rem 1rem }
h1 { font-size: 1.6rem; margin: 0 }
hgroup p { margin: 0; color: var(--muted-foreground) }
.tools { display: flex; flex-wrap: wrap; gap: 0.25rem; align-items: center }
@media (max-width: 36rem) { .tools, .find-life { width: 100% } }
.example { display: grid; text-align: start }
.example small { color: var(--muted-foreground) }
