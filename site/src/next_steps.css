.steps { display: grid; grid-template-columns: repeat(auto-fit, minmax(min(22rem, 100%), 1fr)); gap: 1rem }
.steps:not(:has(*)) { display: none }

.step { display: flex; flex-direction: column; gap: .35rem; --tone: var(--primary-text) }
.overdue { border-color: var(--lost); --tone: var(--lost) }
.filled { background: var(--safe-tint); --tone: var(--safe) }

small { color: var(--tone); font-weight: 600 }
h2 { margin: 0; font: 600 1.5rem / 1.2 var(--font-heading) }
p { margin: 0; color: var(--muted-foreground) }
.row { margin-block-start: auto; padding-block-start: .6rem }
