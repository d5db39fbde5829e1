p { margin: 0; min-height: 3lh }
ul { margin: 0; padding: 0; list-style: none }
li { display: grid; grid-template-columns: 5rem 1fr 4rem; align-items: center; gap: 0.4rem; margin: 0 -0.4rem; padding: 0.15rem 0.4rem; border-radius: 5px; color: var(--muted-foreground) }
.chosen { color: var(--ink); font-weight: 600; box-shadow: inset 0 0 0 1.5px var(--deadline) }
.cost { text-align: right; white-space: nowrap }
.bar { position: relative; height: 11px }
.bar.cut { mask-image: linear-gradient(to right, black 75%, transparent) }
.bar span { position: absolute; height: 100%; transition: width 0.3s }
.whole { background: var(--depth); border-radius: 0 2px 2px 0 }
.trip { background: repeating-linear-gradient(135deg, transparent 0 3px, var(--sheet) 3px 4.5px) }
small { color: var(--muted-foreground); font-size: 0.76rem }
