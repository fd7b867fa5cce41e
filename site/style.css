@import "stet/look";

/* The colors are a hymnal's: burgundy on warm paper. */
@palette { color: #7d2a42; gray: warm }

:root {
  --font-heading: "Iowan Old Style", "Palatino Linotype", Palatino, Georgia, "Liberation Serif", serif;
  --font-size: 16px;
  --radius: 0.6rem;
}

h1 { font-size: clamp(1.75rem, 4vw, 2.3rem) }
h2 { font-family: var(--font-heading); font-size: 1.5rem }
.brand { font-family: var(--font-heading); font-size: 1.2rem }
.me { display: flex; align-items: center; gap: 0.5rem; color: inherit; text-decoration: none }
.slim { max-width: 28rem }

.sign-in { width: 100%; max-width: 24rem; margin-inline: auto }
.signed-out { visibility: hidden }
.sign-in-again { width: 26rem; border: 0; background: none; box-shadow: none }
.sign-in-again[open] { display: grid; gap: 1rem }
.sign-in-again > .row { order: -1 }
.sign-in-again::backdrop { background: var(--background) }
fieldset[name=code] { display: contents }
.refusal { max-width: 36rem; margin-inline: auto; padding: 3rem 1rem }
.prose { max-width: 46rem; white-space: pre-line; overflow-wrap: anywhere }
.budget-card h2 a { color: inherit; text-decoration: none }
.money::before { content: "$" / ""; margin-inline: 0.5rem -0.4rem; color: var(--muted-foreground) }
.pair { display: grid; grid-template-columns: 3fr 2fr; gap: 1rem }
.apart { margin-inline-end: auto }

/* Restricted money is gold wherever it's shown. */
:root { --gold: light-dark(#c99a2e, #d9b25a); --gold-text: light-dark(#7a5a0c, #e3c27a) }
.restricted { color: var(--gold-text) }
.restricted svg { display: inline; width: 0.95em; height: 0.95em; margin-inline-end: 0.3em; vertical-align: -0.1em }

.line-name { display: grid; gap: 0.1rem; padding-block: 0.3rem; font-weight: normal }
.bar { display: flex; height: 0.6rem; border-radius: 0.3rem; overflow: hidden; print-color-adjust: exact }
.size-bar { width: 14vw; max-width: 13rem; background: var(--muted) }
.size-bar .locked { background: var(--gold) }
.size-bar .free { background: var(--primary) }
.cards { display: grid; gap: 0.75rem; padding: 0; list-style: none }
.preview { margin: 0; font-size: 0.9rem; padding: 0.6rem 0.9rem; border-radius: var(--radius); background: var(--muted); list-style: none }
.guide { margin-top: 1.5rem; border: 0 }
.toolbar { margin-top: 1.25rem }
.stats { margin-block: 0.5rem }
.stats > div { padding-top: 0; border: 0 }
.stats dd { font-size: clamp(1.4rem, 3vw, 2rem) }
.roomy { width: 42rem }
.roomy textarea { min-height: 10rem; max-height: 40vh; tab-size: 9rem }

/* Paper can't be scrolled, so a long word is broken to fit, and never a figure. */
@media print {
  main, dialog { overflow-wrap: anywhere }
  th, td:not(.wrap), .stats { overflow-wrap: normal }
  tr { break-inside: avoid }
  .me .wide-only { max-width: 20rem; overflow: hidden; white-space: nowrap; text-overflow: ellipsis }
}
