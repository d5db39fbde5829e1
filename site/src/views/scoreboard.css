.scoreboard { display: grid; grid-template-columns: repeat(4, 1fr); gap: 0.75rem 1.25rem; margin: 0 }
.scoreboard > div { border-left: 2px solid var(--rule); padding-left: 0.75rem }
dt, .unshared { color: var(--muted-foreground); font-size: 0.8rem }
dd { margin: 0 }
.now { display: flex; flex-wrap: wrap; align-items: baseline; gap: 0 0.5rem }
strong { font: 600 1.6rem/1.2 var(--font-heading); white-space: nowrap }

@media (max-width: 44rem) {
  .scoreboard { grid-template-columns: 1fr 1fr }
  strong { font-size: 1.3rem }
}
