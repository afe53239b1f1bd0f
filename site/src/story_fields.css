.headline-field { height: auto; padding-block: 0.5rem; font: 700 1.375rem var(--font-serif) }
.body-field { min-height: 20rem; max-height: none; font: 1.0625rem/1.6 var(--font-serif) }
.hint { margin-top: 0.375rem; font-size: 0.8125rem }
