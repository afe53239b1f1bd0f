@import "stet/look";

/* The build works out the page's colors from this one. `stet doc PAGE-PARTS.look` has the other settings, and the classes. */
@palette { color: #1f4e79; gray: warm; buttons: ink }

:root {
  --font-serif: "Iowan Old Style", Charter, Georgia, "Liberation Serif", serif;
  --font-heading: var(--font-serif);
  --radius: 0.375rem;
}

.doorway { padding: 12vh 1rem 2rem }
.refusal > :is(h1, a) { margin-inline: auto; text-align: center }
.card.stack { --gap: 0.875rem }
.short-form { max-width: 28rem }
.account-link { --gap: 0.5rem; color: inherit; text-decoration: none }

.sign-in { width: 100%; max-width: 24rem; margin-inline: auto }
.signed-out { visibility: hidden }
.sign-in-again { width: 26rem; border: 0; background: none; box-shadow: none }
.sign-in-again[open] { display: grid; gap: 1rem }
.sign-in-again > .row { order: -1 }
.sign-in-again::backdrop { background: var(--background) }

.headline { font: 700 1rem/1.25 var(--font-serif); color: var(--foreground); text-decoration: none; overflow-wrap: anywhere }
a.headline:hover { text-decoration: underline }
.reason { margin-top: 0.375rem; font-size: 0.8125rem; line-height: 1.6 }

.with-sidebar { display: grid; grid-template-columns: minmax(0, 1fr); gap: 2rem; align-items: start }
@media (min-width: 60rem) {
  .with-sidebar { grid-template-columns: minmax(0, 1fr) 21rem }
}

/* A story's text, wherever it's shown. */
.kicker { font: 700 0.6875rem var(--font-sans); letter-spacing: 0.1em; text-transform: uppercase; text-decoration: none; color: var(--primary-text) }
.byline { font-size: 0.8125rem; color: var(--muted-foreground) }
.standfirst { font: 1.375rem/1.35 var(--font-serif); color: var(--muted-foreground) }
.paragraphs { display: grid; gap: 1em; font: 1.1875rem/1.6 var(--font-serif) }
