@import "stet/look";

@palette { color: #b45f12; gray: warm }

:root {
  --radius: 0.625rem;
  --font-size: 1rem;
  --spacing: 4.5px;
  --font-heading: "Iowan Old Style", Charter, Georgia, serif;
  --straw: light-dark(#fdf3dc, #33291a);
  --shell: light-dark(#f3e0c2, #4a3a26);
  --yolk: #e59a2b;
}

h2 { font-family: var(--font-heading); font-size: 1.375rem }
.alert { max-width: none }
.alert + :is(header, hgroup), .counter + hgroup { margin-top: 1.75rem }
h1, dialog, .toast, .list li > div, .brand, .pickup { overflow-wrap: anywhere }
.brand { line-height: 1 }
.list small { white-space: normal }
.trouble { padding: 4rem 1rem; text-align: center }

/* Until the script has drawn a screen */
body:not(:has(main, .trouble))::before { content: "Loading…"; display: block; padding: 4rem 1rem; color: var(--muted-foreground); text-align: center }

/* Signing in */
.doorstep { max-width: 27rem }
.masthead { display: grid; justify-items: center; gap: 0.25rem; text-align: center }
.masthead svg { width: 3.5rem; height: 3.5rem; color: var(--primary-text) }
.masthead strong { font: 600 2rem var(--font-heading) }
.masthead p { color: var(--muted-foreground); text-wrap: balance }
.sign-in { width: 100%; max-width: 24rem; margin-inline: auto }
.signed-out { visibility: hidden }
.sign-in-again { width: 26rem; border: 0; background: none; box-shadow: none }
.sign-in-again[open] { display: grid; gap: 1rem }
.sign-in-again > .row { order: -1 }
.sign-in-again::backdrop { background: var(--background) }
fieldset[name=code] { display: contents }

/* A form that has the screen to itself */
.alone { width: 100%; max-width: 28rem; margin-inline: auto }

/* The weeks to come */
.plan { display: flex; flex-direction: column }
.planner { display: grid; flex: 1; grid-template-columns: repeat(auto-fill, minmax(max(8.5rem, 21%), 1fr)); gap: 0.5rem }
.week { position: relative; display: flex; flex-direction: column; border: 1px solid var(--border); border-radius: var(--radius); background: var(--straw) }
.week > button {
  display: grid;
  flex: 1;
  place-content: start;
  gap: 0.125rem;
  padding: 0.625rem 0.75rem;
  border-radius: inherit;
  background: none;
  opacity: 1;
}
.week > button::after { content: ""; position: absolute; inset: 0 }  /* All of the tile skips, but for its pencil. */
.week > footer { display: flex; align-items: center }
.week > footer > button { position: relative; min-width: 2.75rem; min-height: 2.75rem; margin-inline-start: auto }
.week .badge { margin-block: 0.375rem; margin-inline-start: 0.75rem; background: var(--yolk); color: #2b1a08; white-space: nowrap }
.week.one-off { border-color: var(--yolk) }
.planner span { display: flex; align-items: center; gap: 0.375rem; font-weight: 600 }
.week.skipped { border: 1px dashed var(--muted-foreground); background: none }
.week.skipped > button { color: var(--muted-foreground) }
.week:has(> button:enabled:hover) { border-color: var(--primary) }

/* Cartons: plain when they're only wanted, filled when dealt, and dashed when missed */
.cartons { display: inline-flex; flex-wrap: wrap; gap: 0.25rem }
.carton { width: var(--carton-width, 2.25rem); height: auto; fill: none; stroke: var(--muted-foreground); stroke-linejoin: round }
.carton.dealt { stroke: light-dark(#7a4a1d, #1c1410) }
.carton.dealt .eggs { fill: #f6d7a8 }
.carton.dealt .tray { fill: var(--yolk) }
.carton.missing { stroke: var(--destructive); stroke-dasharray: 2 2 }

/* The line */
.line a, .roster a { color: inherit; font-weight: 600; text-decoration: none }
.line a:hover, .roster a:hover { text-decoration: underline }
.line > li > div { min-width: min-content }
.household { display: block; width: fit-content }
.household .badge { white-space: nowrap }
.household .name { display: block; overflow: hidden }  /* Stacked accents could cover the number. */
.roster > li { flex-wrap: wrap }
.roster > li > div { flex: 1 1 9rem }
:is(.line, .roster) > li > * { align-self: center }
.line .skipping { color: var(--muted-foreground) }
.place {
  display: grid;
  flex: none;
  place-items: center;
  width: 2rem;
  height: 2.5rem;
  border-radius: 50% / 60% 60% 40% 40%;
  background: var(--shell);
  font-weight: 600;
}
.portion { display: flex; align-items: center; gap: 0.75rem; margin-inline-start: auto }
.portion .cartons { justify-content: end }
.portion strong { flex: none; min-width: 4rem; text-align: end; font-variant-numeric: tabular-nums }
.line > li:has(.dues) { flex-wrap: wrap; row-gap: 0.25rem }
.dues { display: flex; flex: 1 0 100%; flex-wrap: wrap; align-items: center; gap: 0.25rem 1rem; max-width: none; margin: 0; padding-inline-start: 2.85rem }
.packing .dues { min-height: 2.75rem }  /* So the rows don't move when a Paid button goes. */
.tick { display: grid; flex: none; place-items: center end; width: 2.25rem }
.tick input { width: 1.5rem; height: 1.5rem }

/* The week's count */
.counter { display: flex; flex-flow: row wrap; align-items: center; gap: 1rem 2.5rem; max-width: none; background: var(--straw) }
.counter > p, .counter > .figures { flex: 1 1 16rem }
.counter > button { align-self: center }
.counter > [role=alert] { flex-basis: 100%; max-width: none }
.stock { display: grid; gap: 0.375rem }
.stock input { width: 6rem; height: 3rem; font: 600 1.75rem var(--font-heading); text-align: center }
.figures { display: grid; grid-template-columns: repeat(4, 1fr); gap: 1rem; margin: 0 }
.amounts { display: flex; flex-wrap: wrap; gap: 1rem 2.5rem; margin: 0 }
:is(.figures, .amounts) dt { color: var(--muted-foreground) }
:is(.figures, .amounts) dd { margin: 0; font: 600 1.75rem var(--font-heading) }

/* A household's share and place */
.hero { --carton-width: 3.5rem; --gap: 0.75rem }
.hero h2 { color: var(--muted-foreground); font: 600 1rem var(--font-sans) }
.share { background: var(--straw) }
.headline { font: 600 2.25rem/1.1 var(--font-heading) }
.pickup { display: flex; gap: 0.5rem; font-weight: 600; white-space: pre-line }
.pickup svg { flex: none; margin-top: 0.2em }
.queue { display: flex; flex-wrap: wrap; align-items: end; gap: 0.375rem }
.queue svg { width: 2.5rem; height: 2.5rem; color: var(--primary-text) }
.queue .place:not(.own) { width: 1.375rem; height: 1.75rem }
.queue .own { background: var(--yolk); color: #2b1a08 }

/* Money */
.entry small { display: block; font-weight: 400; white-space: normal; overflow-wrap: anywhere }

/* The chart of past weeks */
.chart { display: flex; justify-content: center; gap: min(1rem, 1.2vw); font-size: 0.8125rem; text-align: center }
.chart > div { flex: 0 1 5rem; min-width: 0 }
.chart small { display: block; margin-top: 0.25rem; color: var(--muted-foreground); font-size: min(0.8125rem, 2.9vw) }
.bar { display: flex; flex-direction: column; justify-content: end; height: 13rem }
.bar span { display: grid; flex: none; place-content: center; border-radius: 0.25rem; font-weight: 600 }
.bar-dealt { background: var(--yolk); color: #2b1a08 }
.bar-short { border: 1px dashed var(--destructive); color: var(--destructive) }
.bar-spare { background: light-dark(#cfe3c0, #3d5633) }
.legend { display: flex; gap: 1rem; padding: 0; list-style: none }
.legend li { display: flex; align-items: center; gap: 0.375rem; margin: 0 }
.legend i { width: 0.875rem; height: 0.875rem; border-radius: 0.2rem }

@media (max-width: 40rem) {
  .portion { --carton-width: 1.5rem; flex-direction: column-reverse; align-items: end; gap: 0; max-width: 7rem }
  .counter > button { width: 100% }
  .balances :is(th, td) { padding: 0.375rem 0; white-space: normal }
  .balances :is(th, td):last-child { padding-inline-start: 0.75rem; text-align: end }
  .balances a { overflow-wrap: anywhere }
}

/* A keeper who has a household has six links. */
@media (max-width: 22rem) {
  .shell nav a { font-size: 0.625rem }
}
