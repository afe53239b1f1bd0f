/* Code isn't told when Stet asks whose words to keep. That's its only message that has buttons. */
.words { display: grid; grid-template-columns: minmax(0, 1fr) }
.words > :global(.field-error) { order: 1 }
.differences { display: none; margin-block: 0.75rem }
.words:has(> :global(.field-error button)) > .differences { display: block }

h2 { margin: 0; font: 600 0.8125rem var(--font-sans) }
.wording { font: 1.0625rem/1.6 var(--font-serif); white-space: pre-wrap; overflow-wrap: anywhere }
