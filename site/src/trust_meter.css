.trust-meter { --fill: var(--primary); --ink: var(--primary-foreground); display: grid; gap: 0.5rem }
.trust-meter.trusted { --fill: var(--success); --ink: var(--background) }
.steps { display: flex; gap: 0.3rem }
.steps > span { display: grid; flex: 1; place-items: center; height: 2rem; border: 1.5px dashed var(--input); border-radius: 0.5rem; color: var(--muted-foreground) }
.steps > .check { --fill: var(--warning) }
.steps > .next { border: 1.5px solid var(--fill); background: var(--card); color: var(--fill) }
.steps > .done { border: 0; background: var(--fill); color: var(--ink) }
.progress { margin: 0; font-weight: 550 }

.dots { display: inline-flex; align-items: center; gap: 0.2rem }
.dots > i { width: 0.6rem; height: 0.6rem; border-radius: 50%; background: var(--accent) }
.dots > .done { background: var(--primary) }
.dots > small { margin-inline-start: 0.35rem }
