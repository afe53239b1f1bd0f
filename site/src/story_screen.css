.copy { display: grid; gap: 1rem; max-width: 42rem; overflow-wrap: anywhere }
.copy > * { margin: 0 }
.copy > h1 { font-size: 2.25rem; line-height: 1.1 }
.facts { display: grid; grid-template-columns: auto 1fr; gap: 0.5rem 1.25rem; align-items: center }
.facts > * { margin: 0 }
.facts > dt { color: var(--muted-foreground) }
