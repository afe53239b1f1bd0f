h2 { margin: 0; font: 600 0.8125rem var(--font-sans) }
.wording { font: 1.0625rem/1.6 var(--font-serif); white-space: pre-wrap; overflow-wrap: anywhere }
