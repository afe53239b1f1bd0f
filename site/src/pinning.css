.picker { width: 38rem; margin-top: 10vh }
.picker > header { flex-wrap: nowrap; margin-bottom: 0.75rem }
.picker :global(input) { width: 100% }
.picker :global([role=listbox]) { max-height: 50vh; margin-top: 0.5rem; overflow-y: auto }
.headline { flex: 1 }
