.bill { display: flex; flex-direction: column; gap: 0.6rem }
ul { margin: 0 0 0.5rem; padding: 0; list-style: none }
li { display: grid; grid-template-columns: 1fr auto; gap: 0.15rem 0.5rem; margin: 0 0 0.55rem; font-size: 0.92rem }
li svg { grid-column: 1 / -1; width: 100%; height: 6px; border-radius: 3px; background: var(--paper) }
rect { fill: var(--depth, var(--ink)) }
