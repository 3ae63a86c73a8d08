@import "stet/look";
@import "./staff.css";
@import "./fingerboard.css";

/* The colors are a fiddle's varnish and manuscript paper. */
@palette { color: #8f3f17; gray: warm }

:root {
  --font-heading: "Iowan Old Style", "Palatino Linotype", Palatino, Georgia, "Liberation Serif", serif;
  --paper: #faf6ee;
  --highlight: #fcf1cf;
  --matched: #14663c;
  --odd: #b91c1c;
  --solved: #e3f2e4;
}

@media screen and (prefers-color-scheme: dark) {
  :root {
    --paper: #14110f;
    --highlight: #382e17;
    --matched: #6fdc9f;
    --odd: #ff9a8c;
    --solved: #16301f;
  }
}

body, .shell > header { background: var(--paper) }
h1 { font-size: 2.1rem }
h2 { font-family: var(--font-heading); font-size: 1.45rem }
h1, h2, h3, p, small, strong, .pinned .badge, .match .badge, .leads .badge { overflow-wrap: anywhere }
.shell > main { max-width: 68rem }
.brand, .tune-name { font-family: var(--font-heading); font-size: 1.15rem; font-weight: 600 }
.account-link { display: flex; align-items: center; gap: .5rem; color: inherit; text-decoration: none }
.other-names { display: block }
.story { max-width: 44rem; white-space: pre-line }
.typed-notes { font-family: var(--font-mono, monospace); white-space: pre-wrap }
.full-width { max-width: none }

/* Typing notes */
.notes-fields { display: grid; gap: 1rem; grid-template-columns: minmax(0, 1fr) 12rem; align-items: start }
textarea.typed-notes { font-size: 1.05rem; letter-spacing: .03em }
.notes-fields .notice { max-width: none; margin-top: .5rem }
.labeled { display: grid; gap: .4rem }
.preview { --gap: .25rem; min-height: 9.5rem; justify-content: center; padding: .75rem 1rem; border-radius: var(--radius); background: var(--paper) }
.preview > p { margin: auto }
.guide { display: grid; grid-template-columns: auto 1fr; gap: .5rem 1rem }
.guide > * { margin: 0; align-self: baseline }
.guide code { white-space: pre }

@media (max-width: 40rem) {
  .notes-fields, .guide { grid-template-columns: minmax(0, 1fr) }
}

/* Searches */
.board { display: grid; gap: 1.25rem; grid-template-columns: repeat(auto-fill, minmax(min(26rem, 100%), 1fr)) }
.fragment { border-top: 3px solid var(--primary) }
.pinned { position: relative; display: flex; flex-direction: column; justify-content: space-between; gap: .5rem }
.pinned > * { width: 100%; min-width: 0 }
.pinned:hover { box-shadow: 0 4px 16px rgb(60 30 10 / .12) }
.pinned .staff, .hunt .staff { --scale: .8px }
.pinned h2 a { color: inherit; text-decoration: none }
.pinned h2 a::after { content: ""; position: absolute; inset: 0; z-index: 1 }
.pinned .badge, .match .badge, .leads .badge { height: auto; max-width: 100%; white-space: normal }

/* A fragment and its leads are on the left, and its matches on the right. A phone stacks them. */
.hunt { display: grid; gap: 1.75rem; grid-template-columns: minmax(0, 1fr); align-items: start }

@media (min-width: 60rem) {
  .hunt { grid-template: auto 1fr / repeat(2, minmax(0, 1fr)) }
  .hunt > .results { grid-area: 1 / 2 / span 2 }
}

.match { gap: .4rem }
.match > * { margin: 0 }
.match > .playable { margin-block: .5rem }
.match > .row:last-child { margin-top: .4rem }
.hunt .notes-fields { grid-template-columns: minmax(0, 1fr) }
.hunt .notes-fields > label { display: flex; align-items: center; gap: .75rem; max-width: 16rem; white-space: nowrap }
.hunt form > footer { margin: 0; padding: 0; border: 0 }

/* Leads */
.leads > li { align-items: start }
.leads > li > div { flex: 1; min-width: 0 }
.named-tune { --gap: .4rem; margin-block: .5rem }
.named-tune .row { align-items: baseline }
.named-tune .row:empty { display: none }
.named-tune .tune-name { min-width: 0; overflow-wrap: anywhere }
.tune-picker { min-width: 0; margin: 0; padding: 0; border: 0 }
.tune-choice { display: grid; min-width: 0; white-space: normal }
.tune-picker [role=listbox] { grid-auto-rows: max-content; max-height: 16rem; overflow-y: auto }
.tune-picker [role=option] { padding-block: .35rem }
.picked { display: flex; align-items: start; justify-content: space-between; gap: .5rem; padding: .5rem .5rem .5rem .85rem; border-radius: var(--radius); background: var(--highlight) }

.answer { display: flex; align-items: center; gap: 1rem; padding: 1rem 1.25rem; border-radius: var(--radius); background: var(--solved) }
.answer > svg { flex: none; width: 2rem; height: 2rem; color: var(--matched) }
.answer > div { flex: 1 }
.answer strong { font-family: var(--font-heading); font-size: 1.3rem }

/* Curating */
.notice { display: flex; flex-wrap: wrap; align-items: center; justify-content: space-between; gap: .5rem 1rem; padding: .85rem 1.25rem; border-radius: var(--radius); background: var(--highlight) }

/* Signing in */
.welcome { display: grid; gap: 2rem 4rem; grid-template-columns: minmax(0, 1fr); align-content: center; max-width: 66rem; min-height: 100dvh; margin: auto; padding: 2rem 1.25rem }
.welcome hgroup h1 { font-size: clamp(2.2rem, 5vw, 3.4rem); line-height: 1.05; color: var(--primary-text) }
.welcome hgroup p { margin-top: .75rem; font-size: 1.15rem }
.example h2 { margin-block: .5rem; font-size: 1.2rem; font-style: italic; font-weight: 400 }

@media (min-width: 60rem) {
  .welcome { grid-template-columns: minmax(0, 1fr) 24rem }
  .welcome .sign-in { grid-row: span 2; align-self: center }
}

.sign-in { width: 100%; max-width: 24rem; margin-inline: auto }
.signed-out { visibility: hidden }
.sign-in-again { width: 26rem; border: 0; background: none; box-shadow: none }
.sign-in-again[open] { display: grid; gap: 1rem }
.sign-in-again > .row { order: -1 }
.sign-in-again::backdrop { background: var(--paper) }
fieldset[name=code] { display: contents }
