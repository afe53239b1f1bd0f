.time-field { flex-wrap: nowrap; --gap: 0.5rem }

.hours { display: flex; gap: 2px; overflow-x: auto; padding: 2px }
.hours > button { flex: 1 0 2.75rem; padding: 0.5rem 0; border-radius: 0.25rem; background: var(--muted); font-size: 0.6875rem; text-align: center; white-space: nowrap }
.hours > button:hover { background: var(--border) }
.hours > button[aria-pressed=true] { background: var(--foreground); color: var(--background) }
.hours > button.short { box-shadow: inset 0 -3px #e9a23b }
