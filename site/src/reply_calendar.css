.reply-dates { --gap: .5rem }
.calendar { display: grid; grid-template-columns: repeat(7, minmax(0, 1fr)); gap: .3rem; text-align: center }
small { color: var(--muted-foreground) }

button { display: grid; place-content: center; gap: 0; height: 3.1rem; padding: 0; border-radius: .45rem; background: var(--muted); line-height: 1.25; text-align: center; white-space: nowrap }
button span { font-size: .7rem }
button:disabled { background: none }
button:enabled:hover { box-shadow: inset 0 0 0 1px currentColor }
.all-safe { background: var(--safe-tint); color: var(--safe) }
.some-lost { background: var(--risk-tint); color: var(--risk) }
.all-lost { background: var(--lost-tint); color: var(--lost) }
button.day-off { background-image: repeating-linear-gradient(135deg, transparent 0 5px, color-mix(in oklab, var(--foreground) 10%, transparent) 5px 7px) }
button:enabled[aria-pressed=true] { box-shadow: inset 0 0 0 3px var(--primary) }
