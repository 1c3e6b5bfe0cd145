@import "stet/look";

/* The build works out the page's colors from this one. */
@palette { color: #54479e; gray: warm }

:root {
  --radius: 10px;
  --font-heading: "Iowan Old Style", "Palatino Linotype", Georgia, "Liberation Serif", serif;
}

h1 { font-size: 2.1rem; overflow-wrap: anywhere }
h2 { font-family: var(--font-heading); font-size: 1.4rem }
main > section { padding-top: 0; border-top: 0 }
form hr, form > p, .details > *, .contact > * { margin-block: 0 }

/* The frame */
.logo {
  display: grid; place-items: center; flex: none; width: 2.25em; height: 2.25em;
  border-radius: 30%; background: var(--primary); color: var(--primary-foreground);
}
.logo svg { width: 1.35em; height: 1.35em; color: inherit }
.brand { height: auto; font: 700 1.05rem/1.1 var(--font-heading); white-space: normal }
nav .badge { background: var(--primary); color: var(--primary-foreground) }
.whoami { flex-wrap: nowrap }
.whoami > a { display: flex; flex: 1; align-items: center; gap: .6rem; min-width: 0; color: inherit; text-decoration: none }

/* Signing in */
.doorway { max-width: 26rem; margin: 10vh auto; padding: 1rem; --gap: 1.5rem }
.doorway > header { display: grid; justify-items: center; gap: .6rem; text-align: center }
.doorway > header > :not(p) { font: 700 1.65rem/1.15 var(--font-heading) }
.doorway > p { text-align: center }
.doorway h1, .sign-in h1 { font-size: 1.35rem }
.sign-in { width: 100%; max-width: 24rem; margin-inline: auto }
.signed-out { visibility: hidden }
.sign-in-again { width: 26rem; border: 0; background: none; box-shadow: none }
.sign-in-again[open] { display: grid; gap: 1rem }
.sign-in-again > .row { order: -1 }
.sign-in-again::backdrop { background: var(--background) }

/* Parts that several screens use */
.named { display: inline-flex; align-items: center; gap: .6rem; font-weight: 600 }
.empty .row { justify-content: center; margin-top: .75rem }
.short-form { max-width: 28rem }
.long-form { max-width: 44rem }
.field-grid { display: grid; grid-template-columns: repeat(auto-fit, minmax(min(14rem, 100%), 1fr)); gap: 1rem; align-items: start }
.prose { white-space: pre-line; overflow-wrap: anywhere }
.card h2 { font-size: 1.25rem }
.columns > .card { align-content: start; --gap: .6rem }
.stats { margin-bottom: 1.75rem }
td .named { padding-block: .3rem; vertical-align: middle }
.found-contact { display: block; max-width: 20rem; font-weight: 400; white-space: normal; overflow-wrap: anywhere }

.contact { display: flex; flex-wrap: wrap; gap: .35rem 1.25rem; font-style: normal; overflow-wrap: anywhere }
.contact > *, .with-icon { display: flex; align-items: center; gap: .45rem }
.contact svg, .with-icon svg { flex: none; width: 1rem; height: 1rem; color: var(--muted-foreground) }
h1 .badge { font-family: var(--font-sans); letter-spacing: 0; vertical-align: middle }

/* A customer's places. A free one is an empty ring, so they differ by more than color. */
.places { display: inline-flex; align-items: center; gap: .5em; white-space: nowrap; font-variant-numeric: tabular-nums }
.places.full { color: var(--warning) }
.stats .places { flex-wrap: wrap; row-gap: 0 }
.stats .pips { font-size: .6em }
.pips { display: inline-flex; gap: .2em }
.pips i { width: .75em; height: .75em; border: 1.5px solid var(--primary-text); border-radius: 50% }
.pips .completed { background: var(--primary-text) }
.pips .approved { background: linear-gradient(90deg, var(--primary-text) 50%, transparent 50%) }
.pips .free { border-color: var(--input) }

/* Lists of cards. Each card has a picture, its details, and then whatever else. */
.cards { display: grid; gap: .75rem; margin: 0 0 .75rem; padding: 0; list-style: none }
.cards > .card { display: flex; flex-wrap: wrap; align-items: flex-start; gap: .75rem 1rem; margin: 0; padding: 1rem }
.cards > .card > .avatar { width: 2.75rem; height: 2.75rem; font-size: 1rem }
.cards .details { display: grid; flex: 1 1 14rem; gap: .3rem; min-width: 0; overflow-wrap: anywhere }
.cards h3 { display: flex; flex-wrap: wrap; align-items: center; gap: .25rem .6rem; font: 600 1rem/1.4 var(--font-sans) }
.cards h3 a { color: inherit; text-decoration: none }
.cards h3 a:hover { text-decoration: underline }

/* Suggestions */
.buyer-days { display: flex; flex-flow: row wrap; align-items: end; gap: .75rem; margin-bottom: 1rem }
.buyer-days > div { flex: 1 1 9rem; max-width: 13rem }
.buyer-days > button { align-self: end }
.suggestion.best { border-color: var(--primary-text); background: color-mix(in oklab, var(--selected) 45%, var(--card)) }
.suggestion .workload { display: grid; gap: .2rem; min-width: 12rem }
.suggestion > button, .call-buttons { margin-inline-start: auto }
.spared { padding: 1rem; border-radius: var(--radius); background: var(--muted) }
.spared h3 { font: 600 .95rem var(--font-sans) }
.spared ul { display: grid; gap: .25rem; margin: .5rem 0 0; padding: 0; list-style: none; color: var(--muted-foreground) }

/* Calls */
.day-tile {
  display: grid; flex: none; width: 3.25rem; padding-block: .35rem; border-radius: var(--radius);
  background: var(--selected); color: var(--primary-text); line-height: 1.15; text-align: center;
}
.day-tile strong { font: 700 1.45rem/1.1 var(--font-heading) }
.day-tile small { color: inherit }
.call h3 .muted { font-weight: 400 }
.call .contact, .burden { justify-self: start; margin-top: .3rem; padding: .5rem .75rem; border-radius: var(--radius); background: var(--muted) }
.burden { display: flex; flex-wrap: wrap; gap: .25rem 1.25rem }
.note { padding-inline-start: .6rem; border-inline-start: 2px solid var(--border) }
.called-off { background: none; box-shadow: none; color: var(--muted-foreground) }
.called-off .day-tile { background: var(--muted); color: inherit }

/* A browser works out the direction of an inline block's text apart from its neighbors', even if it
   has the marks that end a plain <bdi>. The name gets two lines, so the address stays next to it. */
.call bdi, .salesperson, .salesperson bdi { display: inline-block; max-width: 100%; vertical-align: bottom }
.salesperson { white-space: normal; overflow-wrap: anywhere }
.salesperson .name { max-height: 2lh; overflow: hidden }

/* These wrap, so that what's typed in one can't push another column out of view. */
td.typed { white-space: normal; overflow-wrap: anywhere }
td .salesperson { min-width: 10rem }

/* Accents can be piled on a letter until they cover the lines above and below it. */
.call :is(h3, bdi:not(.name), .prose), td.typed { overflow: clip; overflow-clip-margin: 3px }

/* Thanks */
.wins { display: grid; gap: .3rem; margin: .3rem 0 0; padding: 0; list-style: none }
.wins li { display: flex; gap: .5rem; margin: 0 }
.wins svg { flex: none; width: 1rem; height: 1lh; color: var(--success) }
.wins .owed svg { color: var(--warning-mark) }
