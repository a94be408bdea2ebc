.turn-row { display: grid; grid-template: "place who track verdict actions" / 1.75rem 15rem minmax(0, 1fr) 10.5rem 2.25rem; column-gap: .75rem; align-items: center; width: 100%; --tone: var(--muted-foreground); --tint: var(--muted) }
.is-offered { --tone: var(--primary-text); --tint: color-mix(in oklab, var(--primary) 16%, var(--background)) }
.is-safe { --tone: var(--safe); --tint: var(--safe-tint) }
.is-lost { --tone: var(--lost); --tint: var(--lost-tint) }

.place { grid-area: place; display: grid; place-items: center; aspect-ratio: 1; border-radius: 50%; background: var(--tint); color: var(--tone); font-size: .8rem; font-weight: 700 }
.who { grid-area: who; display: grid; padding-block: .7rem; overflow-wrap: anywhere }
.other-job { color: var(--risk) }
.other-job a { color: inherit }
.note { font-style: italic }
.verdict { grid-area: verdict; display: grid }
.verdict strong { color: var(--tone); font-size: .85rem }
.actions { grid-area: actions }
small { color: var(--muted-foreground) }

.track { grid-area: track; display: grid; align-self: stretch; min-height: 3.25rem; border-inline-start: 2px solid var(--primary) }
.track > * { grid-row: 1 }
.day-off { background: color-mix(in oklab, var(--foreground) 4%, transparent) }
.bar { align-self: center; overflow: hidden; border: 1px solid var(--tone); border-radius: .35rem; background: var(--tint); color: var(--tone); font-size: .72rem; font-weight: 600; line-height: 1.35rem; text-indent: .2rem; white-space: nowrap }
.bar.runs-on { border-inline-end: 0; border-start-end-radius: 0; border-end-end-radius: 0 }
.is-offered .bar { border-color: var(--primary); background: var(--primary); color: var(--primary-foreground) }
.is-unknown .bar { border-style: dashed }

.deadline { position: relative; align-self: center; height: 2.9rem; border-inline-end: 2px solid; color: var(--foreground) }
.deadline::after { content: ""; position: absolute; inset-inline-start: 100%; border: 5px solid transparent; border-inline-start: 12px solid; border-inline-end: 0 }
.is-lost .deadline { color: var(--lost) }
.deadline.passed { grid-column: 1; width: 0 }
.deadline.distant { grid-column: 1 / -1; justify-self: end; align-self: start; height: auto; border: 0; color: var(--muted-foreground); font-size: .7rem }
.deadline.distant::after { content: none }

.axis .track { min-height: 0; padding-block-end: .25rem; color: var(--muted-foreground); font-size: .7rem }
.axis b { padding-inline-start: .3rem; color: var(--foreground); font-size: .75rem; white-space: nowrap }
.axis .day { grid-row: 2; text-align: center }
.legend { max-width: none; font-size: .8rem }

@media (width < 56rem) {
  .turn-row { grid-template: "place who actions" "track track track" "verdict verdict verdict" / 1.75rem minmax(0, 1fr) auto; column-gap: .5rem }
  .verdict { display: flex; justify-content: space-between; padding-block: .25rem .6rem }
  .bar { color: transparent }  /* A day is too narrow here to keep a label clear of the flag. */
  .who { padding-block-end: .25rem }
}
