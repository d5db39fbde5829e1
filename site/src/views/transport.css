.transport { display: flex; flex-wrap: wrap; align-items: center; gap: 0.5rem 1rem }
.buttons { display: flex; gap: 0.3rem }
.position { margin: 0; white-space: nowrap }
.position strong { font: 600 1.5rem/1 var(--font-heading); margin-right: 0.25rem }
.position span { color: var(--muted-foreground) }
