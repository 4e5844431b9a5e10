@import "stet/look";
@import "./drawing.css";

/* The build works out the page's colors from this one. `stet doc PAGE-PARTS.look` has the other settings, and the classes. */
@palette { color: #0f766e; gray: warm }

/* People choose these words, and one may be wider than the screen. */
:is(h1, h2, p, .toasts) { overflow-wrap: anywhere }
.wall-name { overflow-wrap: anywhere; white-space: normal }

.sign-in { width: 100%; max-width: 24rem; margin-inline: auto }
.signed-out { visibility: hidden }
.sign-in-again { width: 26rem; border: 0; background: none; box-shadow: none }
.sign-in-again[open] { display: grid; gap: 1rem }
.sign-in-again > .row { order: -1 }
.sign-in-again::backdrop { background: var(--background) }
fieldset[name=code] { display: contents }

.welcome { display: grid; grid-template-columns: repeat(auto-fit, minmax(min(20rem, 100%), 1fr)); gap: 3rem; align-items: center; max-width: 64rem; min-height: 100dvh; margin-inline: auto; padding: 2rem 1.25rem }
.welcome h1 { font-size: 2.4rem }
.example { --gap: .6rem; margin-top: .75rem }
.account { display: flex; gap: .5rem; align-items: center; color: inherit; text-decoration: none }
.cards { display: grid; grid-template-columns: repeat(auto-fill, minmax(min(19rem, 100%), 1fr)); gap: 1rem; padding: 0; list-style: none }

.link-card { position: relative; display: grid; gap: .35rem; align-content: start }
.link-card:hover { border-color: var(--primary) }
.link-card > * { margin-block: 0 }
.link-card > .thumbnail { margin-bottom: .75rem }
.link-card :is(h2, h3) { font-size: 1.05rem }
.link-card :is(h2, h3) a { color: inherit; text-decoration: none }
.link-card :is(h2, h3) a::after { content: ""; position: absolute; inset: 0 }
.inline-form { display: flex; flex-flow: row wrap; gap: .75rem; align-items: end }
.inline-form > button { align-self: end }
.cards:empty { display: none }
.inline-form > div { flex: 0 1 22rem }
.invitation { border-color: var(--primary) }

/* Each person's part has one color, on the drawing and beside their name. */
.homeowner { --part: light-dark(#8a5a1e, #e0b070) }
.plumber { --part: light-dark(#2160b4, #84b4f5) }
.tiler { --part: light-dark(#0f766e, #5fd0c3) }
.role-icon { display: inline-grid; flex: none; place-items: center; width: 2.25rem; height: 2.25rem; border-radius: .5rem; color: var(--part); background: color-mix(in srgb, var(--part) 13%, transparent) }
.person { display: flex; gap: .75rem; align-items: center }
.person > div { display: grid; line-height: 1.3 }
.crew > li { --gap: .75rem; overflow-wrap: anywhere }
.crew button { align-self: start; justify-self: start; white-space: normal }

.pair { display: grid; grid-template-columns: 1fr 1fr; gap: .75rem }
.pair > * { min-width: 0 }
.pair[inert] { opacity: .6 }
.wall-screen { padding-top: 1rem }
.wall-screen > header { margin-block: .5rem 0 }
.wall-screen > .workbench { margin-top: 1rem }
.wall-screen hgroup { display: flex; flex-wrap: wrap; gap: 0 1rem; align-items: baseline }
.wall-links { display: flex; gap: .25rem; align-items: center; overflow-x: auto; white-space: nowrap }
.wall-links a { display: inline-flex; gap: .35rem; align-items: center; padding: .3rem .7rem; border-radius: var(--radius); color: var(--muted-foreground); text-decoration: none }
.wall-links a:hover, .wall-links a[aria-current] { color: var(--foreground); background: var(--muted) }
.wall-links a:first-child { margin-inline-end: .5rem; padding-inline-start: 0; color: var(--primary-text); background: none }

.workbench { display: grid; grid-template: "drawing panels" auto "figures panels" 1fr / minmax(0, 1fr) 24rem; gap: 1.5rem 2rem; align-items: start }
.workbench > aside { grid-area: panels }
.workbench > .figures { grid-area: figures; --gap: 1.75rem }
.workbench h2 { font-size: 1.05rem }
.figures section { display: grid; grid-template-columns: minmax(0, 1fr); gap: .75rem }
@media screen and (max-width: 62rem) {
  .workbench { display: flex; flex-direction: column; align-items: stretch }
  .workbench > aside { display: contents }
  .workbench .history { order: 1 }
}

.facts, .sums { display: grid; gap: .5rem; margin: 0 }
.facts { grid-template-columns: repeat(3, auto); gap: .6rem 1rem }
:is(.facts, .sums) dt { color: var(--muted-foreground); font-weight: normal }
:is(.facts, .sums) dd { margin: 0; font-variant-numeric: tabular-nums }
.sums > div { display: flex; flex-wrap: wrap; gap: 0 1rem; align-items: baseline }
.sums dt { width: 8.5rem; overflow-wrap: anywhere }
.sums dd { flex: 1 1 20rem; line-height: 2 }
.sums strong { white-space: nowrap }
.term { padding: .2rem .5rem; border-radius: .35rem; white-space: nowrap; background: var(--muted) }

.panels { display: grid; grid-template-columns: minmax(0, 1fr); gap: 1rem; padding-top: .5rem }
.panels [role=tabpanel] { padding: 0 }
.parts:empty { display: none }
footer .apart { margin-inline-end: auto }

.flags { display: grid; gap: .5rem; margin: 0; padding: 0; list-style: none; counter-reset: flag }
.flags li { display: flex; gap: .6rem; margin: 0; overflow-wrap: anywhere; counter-increment: flag }
.flags li::before { content: counter(flag); flex: none; width: 1.3rem; height: 1.3rem; border-radius: 50%; font-size: .75rem; font-weight: 700; line-height: 1.3rem; text-align: center; color: var(--card); background: var(--flag) }
.all-clear { display: flex; gap: .5rem; align-items: center }
.all-clear svg { flex: none; color: var(--primary-text) }
.advice { --gap: .5rem; padding: .75rem; border-radius: var(--radius); background: color-mix(in srgb, var(--primary) 8%, transparent) }
.advice .row { --gap: .5rem; padding-inline-start: 1.9rem }
.suggestion { display: flex; gap: .6rem }
.suggestion svg { flex: none; width: 1.3rem; height: 1.3rem; color: var(--primary-text) }

/* A drawing needs more of a large screen than the look gives a page. */
@media screen and (min-width: 62rem) {
  .shell > header { padding-inline: max(2.5rem, 50% - 42.5rem) }
  .shell > .flow:not(.narrow) { max-width: 90rem; padding-inline: 2.5rem }
}
.flags p, .figures section > * { margin-block: 0 }
.nudge, .nudge .link { font-size: .8rem }
.nudge .link { min-height: 0; padding: 0 }

.history form { gap: .5rem }
.history form button { justify-self: end }
.history .row:empty { display: none }
.entries { display: grid; gap: .75rem; margin: 0; padding: 0; list-style: none }
.entries li { margin: 0; padding: 0 .75rem; border-inline-start: 3px solid var(--part); overflow-wrap: anywhere }
.entries .note { padding-block: .5rem; border-radius: 0 var(--radius) var(--radius) 0; background: color-mix(in srgb, var(--part) 9%, transparent) }
.entries p { margin: 0; white-space: pre-line }

.rows-question h2 { outline: none }

.order-list > :last-child { max-width: 40rem }

/* On paper, a wall is the sheet that the tiler takes to the cutter. */
@media print {
  .workbench { display: block }
  .workbench > aside { margin-block: 1.5rem }
  .workbench .card, .figures section { break-inside: avoid }
  .shell > header, .wall-links a:not(:first-child), .wall-screen :is(.history, .advice, .nudge, .hint, [role=tablist], .board button, .card button), .wall-screen > header button { display: none }
  .board, .term, .flags { print-color-adjust: exact }
  .drawing { width: min(100%, 13cm * var(--shape)) }
}
