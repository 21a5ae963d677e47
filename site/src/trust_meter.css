.trust-meter { --fill: var(--primary); --ink: var(--primary-foreground); display: grid; gap: 0.5rem }
.trust-meter.trusted { --fill: var(--success); --ink: var(--background) }
.steps { display: flex; gap: 0.3rem }
.steps > span { display: grid; flex: 1; place-items: center; height: 2rem; border: 1.5px dashed var(--input); border-radius: 0.5rem; color: var(--input) }
.steps > .check { --fill: var(--warning) }
.steps > .next { border: 1.5px solid var(--fill); background: var(--card); color: var(--fill) }
.steps > .done { border: 0; background: var(--fill); color: var(--ink) }
.progress { margin: 0; font-weight: 550 }
