.paper { max-width: 76rem; margin-inline: auto; padding: 1rem clamp(1rem, 4vw, 2.5rem) 5rem }
.paper > header { display: grid; margin-bottom: 0.75rem; text-align: center; border-bottom: 4px double var(--foreground) }
.paper > header a { color: inherit; text-decoration: none }

.dateline { display: flex; justify-content: space-between; font-size: 0.8125rem; color: var(--muted-foreground) }
.nameplate { margin-top: 0.75rem; font: 700 clamp(2.25rem, 6vw, 4.25rem)/1.1 var(--font-serif); letter-spacing: -0.025em; overflow-wrap: anywhere }
.motto { font: italic 1.0625rem var(--font-serif); color: var(--muted-foreground) }

nav { display: flex; flex-wrap: wrap; justify-content: center; gap: 0 clamp(1rem, 4vw, 1.75rem); margin-top: 1.25rem; border-top: 1px solid var(--border) }
nav > a { padding-block: 0.625rem; font-weight: 600 }
.paper > header :is(nav, .dateline) > a:is(:hover, [aria-current]) { color: var(--primary-text) }

.reading { display: grid; gap: 1rem; max-width: 42rem; margin: 2.5rem auto 0; overflow-wrap: anywhere }
.reading > :global(*) { margin: 0 }
.reading > h1 { font: 700 clamp(2rem, 5vw, 3rem)/1.08 var(--font-serif); letter-spacing: -0.02em }
.reading > .byline { padding-bottom: 1rem; border-bottom: 1px solid var(--border) }
.topic-page > :global(article) { padding-top: 1rem; border-top: 1px solid var(--border) }

/* This keeps its height, so that the reader's place on the page isn't lost. */
.stale { visibility: hidden }
