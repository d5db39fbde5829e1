@import "stet/look";

@palette { color: #b4451f; gray: warm; buttons: ink }

/* Ink on paper, like the device. Each color has one meaning everywhere on the page. */
:root {
  --font-heading: "Iowan Old Style", Charter, "Palatino Linotype", Georgia, "Liberation Serif", serif;
  --font-size: 14.5px;
  --paper: light-dark(#f5f1e8, #171512);
  --background: light-dark(#fffdf8, #211e1a);
  --sheet: var(--background);
  --rule: light-dark(#ddd5c5, #3b362f);
  --ink: light-dark(#2b2722, #ece5d8);
  --deadline: light-dark(#c2401a, #ff8a5f);
  --radio: light-dark(#0a7a6c, #4fd1bd);
  --reader: light-dark(#9a6700, #efbb4a);
  --idle: light-dark(#d9c9e8, #5c4a70);
  --doze: light-dark(#b5c6ee, #44568c);
  --suspend: light-dark(#7490d6, #6a86d4);
  --hibernate: light-dark(#2e4286, #b4c6ff);
}

html, body { background: var(--paper) }

.desk {
  display: grid;
  grid-template-columns: minmax(0, 1fr);
  gap: 1rem;
  max-width: 96rem;
  margin-inline: auto;
  padding: 1rem clamp(0.75rem, 2vw, 2rem) 3rem;
  font-variant-numeric: tabular-nums;
}

.sheet { background: var(--sheet); border: 1px solid var(--rule); border-radius: 10px; padding: 1rem; min-width: 0 }
.sheet h2 { font: 600 1.15rem/1.3 var(--font-heading); margin: 0 }

.depth-idle { --depth: var(--idle) }
.depth-doze { --depth: var(--doze) }
.depth-suspend { --depth: var(--suspend) }
.depth-hibernate { --depth: var(--hibernate) }

.spread { display: flex; flex-wrap: wrap; align-items: center; justify-content: space-between; gap: 0.5rem 1rem }
.stepper { display: grid; grid-template-columns: minmax(0, 1fr); gap: 0.6rem; align-content: start }

.pile { display: flex; flex-direction: column; gap: 1rem; min-width: 0 }
.pile > :last-child { flex: 1 }
.with-sidebar { display: grid; grid-template-columns: minmax(0, 1fr) 19rem; gap: 1rem }

@media (max-width: 68rem) {
  .with-sidebar { grid-template-columns: minmax(0, 1fr) }
  .sidebar { flex-flow: row wrap }
  .sidebar > .sheet { flex: 1 1 17rem }
}

.field-grid { display: grid; grid-template-columns: 1fr 1fr; gap: 0.75rem; align-items: end }
.field-grid :is(label, input) { width: 100%; min-width: 0; margin: 0 }
