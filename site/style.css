@import "stet/look";

@palette { color: #1d5f9e; gray: cool }

/* Throughout the app, blue is your own plan and amber is the part that it shares. */
:root {
  --font-heading: "Iowan Old Style", Charter, "Palatino Linotype", Georgia, serif;
  --mine: light-dark(#3b82c4, #5b9fdd);
  --shared: light-dark(#e8930c, #f5b041);
}

main.flow > form { max-width: none }
main.flow > :not(:first-child) { margin-top: 1.5rem }

/* Fields that sit side by side where there's room. */
.fields { display: grid; gap: 1rem; grid-template-columns: repeat(auto-fit, minmax(11rem, 1fr)); align-items: start }
.month-field { display: grid; gap: .4rem; grid-template-columns: 1fr 1fr; align-items: end }

.whoami { flex-wrap: nowrap; min-width: 0 }
.whoami a { flex: 1; overflow: hidden; color: inherit; text-decoration: none; text-overflow: ellipsis; white-space: nowrap }
nav a:has(.tally) { position: relative }
.tally { position: absolute; top: .4rem; inset-inline-end: 12%; min-width: 1.25rem; border-radius: 1rem; color: #2b1a00; background: var(--shared); font-size: .75rem; font-weight: 600; line-height: 1.25rem; text-align: center }
.signed-out { visibility: hidden }

h1, h2, h3, dd { overflow-wrap: anywhere }
.prose { max-width: 65ch; white-space: pre-line; overflow-wrap: anywhere }
.two-lines { display: grid; padding-block: .3rem }
.regions-field { display: grid; gap: .4rem }
.regions-field .field-error { flex-basis: 100% }
.lockable { display: contents }

/* A region's row is laid out like a subject's, and its button shows without a pointer. The tree's
   rows have a fixed height, so a long or deep one scrolls sideways. */
.regions .tree { overflow-x: auto }
.regions .tree-row { min-width: max-content }
.regions .tree-text { flex: 1; gap: .6rem }
.regions .tree-text .entry { flex: 1; white-space: nowrap }
.regions .tree-buttons { display: flex; visibility: visible; opacity: 1 }

.facts { display: grid; gap: .3rem 1rem; grid-template-columns: 4rem 1fr; align-content: start }
.facts dt { color: var(--muted-foreground); font-weight: 400 }
.facts dd { margin: 0 }
.facts .muted { white-space: nowrap }

.cards { display: grid; gap: 1.25rem; grid-template-columns: repeat(auto-fill, minmax(min(24rem, 100%), 1fr)) }
.card-title { display: grid; gap: .75rem; grid-template-columns: 1fr auto; align-items: start }
.card:has(.covers-card) { position: relative }
.card:has(.covers-card:hover) { border-color: var(--mine) }
.covers-card { color: inherit; text-decoration: none }
.covers-card::after { content: ""; position: absolute; inset: 0 }

.how-it-works { --column-width: 14rem; align-items: stretch }
.how-it-works svg { width: 1.75rem; height: 1.75rem; color: var(--primary-text) }
.how-it-works p { color: var(--muted-foreground) }

.drawing { display: grid; gap: .5rem; align-content: start }
.plan-card { display: flex; flex-direction: column }
.plan-card .drawing { margin-top: auto }

.coverage { align-items: center }
.coverage > .wide { flex: 3 1 20rem }
.coverage > :last-child { flex: 2 1 15rem }
.lanes { display: grid; gap: .7rem 1rem; grid-template-columns: fit-content(35%) 1fr; align-items: center; font-size: .875rem }
.lane { display: contents }
.key { color: var(--muted-foreground); font-size: .8rem }
.key::before { content: ""; display: inline-block; width: .65rem; height: .65rem; margin-inline-end: .35rem; border-radius: .15rem; background: var(--mine) }
.key.shared::before { background: var(--shared) }

.overlap-list { display: grid; gap: .6rem; margin: 0; padding: 0; list-style: none }
.overlap-list li { display: flex; flex-wrap: wrap; align-items: center; gap: .5rem .9rem; margin: 0; padding: .8rem 1.1rem }
.overlap-list li > svg { width: 1.4rem; height: 1.4rem; color: var(--shared) }
.overlap-list li > div { display: grid; flex: 1 1 14rem }
.overlap-list a { font-weight: 600 }

/* Only the list scrolls, so the buttons stay in view. A shadow at its foot says that there's more,
   and is covered once the end is reached. */
.save-question[open] { display: flex; flex-direction: column; background: var(--card) }
.save-question .list {
  min-height: 0;
  overflow-y: auto;
  overflow-wrap: anywhere;
  background:
    linear-gradient(var(--card) 0 0) bottom / 100% 1rem no-repeat local,
    radial-gradient(farthest-side at bottom, #8888, transparent) bottom / 100% .8rem no-repeat;
}

.pair { grid-template-columns: repeat(auto-fit, minmax(min(20rem, 100%), 1fr)) }
.pair > * { align-content: start }
.eyebrow { color: var(--muted-foreground); font: 600 .72rem var(--font-sans); letter-spacing: .07em; text-transform: uppercase }
.sealed { border-style: dashed; background: repeating-linear-gradient(135deg, var(--card) 0 9px, var(--muted) 9px 10px) }

.next-step { display: flex; flex-wrap: wrap; align-items: center; gap: .75rem }
.next-step > * { margin: 0 }
.next-step > hgroup { flex: 1 1 20rem }
.next-step.your-turn, .waiting li { border-color: var(--shared); background: color-mix(in srgb, var(--shared) 8%, var(--card)) }
.next-step.decided { border-color: var(--success); background: color-mix(in srgb, var(--success) 7%, var(--card)) }
.next-step blockquote { flex-basis: 100%; max-width: none; color: inherit }

.choices label { padding: .8rem 1rem; border: 1px solid var(--border); border-radius: var(--radius); font-weight: 600 }
.choices label:has(:checked) { border-color: var(--mine); background: color-mix(in srgb, var(--mine) 10%, var(--card)) }
