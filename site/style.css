@import "stet/look";
@import "./staff.css";

/* The colors are a fiddle's varnish and manuscript paper. */
@palette { color: #8f3f17; gray: warm }

:root {
  --font-heading: "Iowan Old Style", "Palatino Linotype", Palatino, Georgia, "Liberation Serif", serif;
  --background: light-dark(#faf6ee, #191512);
}

h1 { font-size: 2.1rem }
h2 { font-size: 1.4rem }
h1, h2, h3, p { overflow-wrap: anywhere }
.shell > main { max-width: 68rem }
.brand, .tune-name { font-family: var(--font-heading); font-size: 1.15rem; font-weight: 600 }
.account-link { display: flex; align-items: center; gap: .5rem; color: inherit; text-decoration: none }
.other-names { display: block }
.story { max-width: 44rem; white-space: pre-line }
.typed-notes { font-family: var(--font-mono, monospace); white-space: pre-wrap }
.short-form { max-width: 30rem }

.sign-in { width: 100%; max-width: 24rem; margin-inline: auto }
.signed-out { visibility: hidden }
.sign-in-again { width: 26rem; border: 0; background: none; box-shadow: none }
.sign-in-again[open] { display: grid; gap: 1rem }
.sign-in-again > .row { order: -1 }
.sign-in-again::backdrop { background: var(--background) }
fieldset[name=code] { display: contents }
