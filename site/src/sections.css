.sections { display: flex; flex-wrap: wrap; gap: 2.5rem 2rem; container-type: inline-size }
.section { flex: 1 1 100%; min-width: 0; border-top: 2px solid var(--foreground) }
.section:first-child { border-top: 0 }
.section.as-headlines { flex-basis: 16rem }
h2 { margin: 0.625rem 0 1rem; font: 700 0.8125rem var(--font-sans); letter-spacing: 0.1em; text-transform: uppercase; overflow-wrap: anywhere }

.places { display: grid; gap: 1.25rem 2rem; grid-template-columns: minmax(0, 1fr) }
.teaser { display: grid; gap: 0.375rem; align-content: start; overflow-wrap: anywhere }
.teaser > * { margin: 0 }
h3 { font: 700 1.375rem/1.18 var(--font-serif); letter-spacing: -0.005em }
h3 > a { color: inherit; text-decoration: none }
h3 > a:hover { color: var(--primary-text) }
.summary { font: 1.0625rem/1.4 var(--font-serif); color: var(--muted-foreground) }
.gap { min-height: 1.5rem }

.as-headlines .places { gap: 0.75rem }
.as-headlines .teaser:not(:first-child) { padding-top: 0.75rem; border-top: 1px solid var(--border) }
.as-headlines h3 { font-size: 1.125rem }
.as-headlines .summary { display: none }
.as-lead .teaser:first-child { gap: 0.75rem }
.as-lead .teaser:first-child h3 { font-size: clamp(2rem, 5.4cqi, 4rem); line-height: 1.04; letter-spacing: -0.02em }
.as-lead .teaser:first-child .summary { font-size: 1.375rem }

/* The rule between two columns is drawn in the gap, and the first column's is clipped. */
@container (min-width: 44rem) {
  .as-columns .places, .as-lead .places { overflow-x: clip; overflow-clip-margin: 4px; row-gap: 1.5rem }
  .as-columns .teaser, .as-lead .teaser { margin-inline-start: -1rem; padding-inline-start: 1rem; border-inline-start: 1px solid var(--border) }
  .as-columns .places { grid-template-columns: repeat(auto-fit, minmax(14rem, 1fr)) }
  .as-lead .places { grid-template-columns: repeat(3, minmax(0, 1fr)) }
  .as-lead .places > :first-child { grid-area: span 2 / span 2 }
  .as-lead .places.alone > :first-child { grid-area: auto / span 3 }
}
