@import "stet/look";

@palette { color: #b45f12; gray: warm }

:root {
  --radius: 0.75rem;
  --font-heading: "Iowan Old Style", Charter, Georgia, serif;
  --straw: light-dark(#fdf3dc, #33291a);
}

/* Signing in */
.doorstep { max-width: 27rem }
.masthead { display: grid; justify-items: center; gap: 0.25rem; text-align: center }
.masthead svg { width: 3.5rem; height: 3.5rem; color: var(--primary-text) }
.masthead strong { font: 600 2rem var(--font-heading) }
.masthead p { color: var(--muted-foreground); text-wrap: balance }
.sign-in { width: 100%; max-width: 24rem; margin-inline: auto }
.signed-out { visibility: hidden }
.sign-in-again { width: 26rem; border: 0; background: none; box-shadow: none }
.sign-in-again[open] { display: grid; gap: 1rem }
.sign-in-again > .row { order: -1 }
.sign-in-again::backdrop { background: var(--background) }
fieldset[name=code] { display: contents }

/* A form that has the screen to itself */
.alone { width: 100%; max-width: 28rem; margin-inline: auto }

/* The weeks to come */
.planner { display: grid; grid-template-columns: repeat(auto-fill, minmax(8.25rem, 1fr)); gap: 0.5rem }
.planner button {
  display: grid;
  gap: 0.125rem;
  padding: 0.625rem 0.75rem;
  border: 1px solid var(--border);
  border-radius: var(--radius);
  background: var(--straw);
  opacity: 1;
}
.planner button:enabled:hover { border-color: var(--primary) }
.planner span { display: flex; align-items: center; gap: 0.375rem; font-weight: 600 }
.planner button[aria-pressed=true] {
  border: 1px dashed var(--muted-foreground);
  background: none;
  color: var(--muted-foreground);
}
