.block { display: block; padding: 0; overflow: hidden }
.block > header { margin: 0; padding: 0.75rem 1rem; align-items: baseline }
.block > header > h2 { flex: initial; margin: 0; overflow-wrap: anywhere }
ol { margin: 0; padding: 0; list-style: none }

.place { display: flex; flex-wrap: wrap; align-items: center; gap: 0 0.75rem; margin: 0; padding: 0.625rem 1rem; border-top: 1px solid var(--border) }
.place.pinned { background: color-mix(in srgb, var(--primary-text) 7%, transparent) }
.position { flex: none; width: 1.25rem; font: 1.25rem var(--font-serif); color: var(--muted-foreground) }
.holder { flex: 1; min-width: 0 }
.planned { flex-basis: 100%; min-width: 0; padding-inline-start: 2rem }
