.pins { margin: 0; padding: 0; list-style: none; font-size: 0.8125rem }
.pin { display: flex; align-items: center; gap: 0.375rem; margin: 0.25rem 0 0; color: var(--muted-foreground) }
.pin > :global(svg) { flex: none }
.pin > p { flex: 1; min-width: 0; margin: 0; overflow-wrap: anywhere }
.pin.holds { color: var(--primary-text) }
.pin.holds .standing { font-weight: 600 }
