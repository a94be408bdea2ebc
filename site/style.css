@import "stet/look";

/* Green and red are kept for safe and lost, so the app's own color is neither. */
@palette { color: #3d3f9e; gray: warm }

:root {
  --font-heading: "Iowan Old Style", "Palatino Linotype", Charter, Georgia, serif;
  --safe: light-dark(#17694a, #6fd6a8);
  --safe-tint: light-dark(#d9f0e4, #17382b);
  --lost: light-dark(#ad2e24, #ff9c92);
  --lost-tint: light-dark(#fbe2de, #47201c);
  --risk: light-dark(#845400, #f2c466);
  --risk-tint: light-dark(#fcefcf, #3d3012);
}

h1, h2, h3, p, .back { overflow-wrap: anywhere }
.list small { white-space: normal }  /* The look would cut it to one line. */
.brand { display: flex; align-items: center; gap: .5rem; font: 600 1.1rem var(--font-heading); text-decoration: none }
.account-link { display: flex; align-items: center; gap: .5rem; color: inherit; text-decoration: none }
.field-pair { display: grid; grid-template-columns: 3fr 2fr; gap: 1rem; align-items: start }
.shell main > form.card { max-width: 32rem }
.back { display: flex; align-items: center; gap: .35rem; width: fit-content; text-decoration: none }
.planner { --column-width: 20rem; align-items: start }
.consequences { --gap: .5rem }

.welcome { display: grid; grid-template-columns: repeat(auto-fit, minmax(min(20rem, 100%), 1fr)); gap: 2rem 4rem; align-content: center; align-items: center; max-width: 60rem; min-height: 90dvh; margin-inline: auto; padding: 1.5rem }
.pitch { font: 600 clamp(1.8rem, 4vw, 2.6rem) / 1.15 var(--font-heading) }

.sign-in { width: 100%; max-width: 24rem; margin-inline: auto }
.signed-out { visibility: hidden }
.sign-in-again { width: 26rem; border: 0; background: none; box-shadow: none }
.sign-in-again[open] { display: grid; gap: 1rem }
.sign-in-again > .row { order: -1 }
.sign-in-again::backdrop { background: var(--background) }

/* These aren't in timeline.css, since they have to reach the rows that extra/sortable draws. */
.timeline ul { display: block; margin: 0; padding: 0; list-style: none }
.timeline li { position: relative; margin: 0; padding: 0; border: 0; border-block-start: 1px solid var(--border); border-radius: 0; background: var(--background) }
.timeline.has-handles :is(li, .axis) { padding-inline-start: 2.25rem }
.timeline li > button { position: absolute; inset-inline-start: 0 }
