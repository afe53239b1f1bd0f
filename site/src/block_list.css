.block-summary { display: grid; flex: 1; min-width: 0; overflow-wrap: anywhere }

/* A thumbnail of the block, with a box for each story. */
.sketch { display: grid; flex: none; gap: 2px; width: 4rem; height: 2.5rem; margin: 0.5rem }
.sketch > i { border-radius: 1px; background: color-mix(in srgb, var(--primary-text) 35%, transparent) }
.sketch-columns { grid-auto-flow: column }
.sketch-lead { position: relative; padding-inline-start: 2.5rem }
.sketch-lead > :first-child { position: absolute; inset: 0; width: calc(2.5rem - 2px); background: var(--primary-text) }
.sketch-lead > :only-child { width: 100% }
