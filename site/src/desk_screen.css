.panel { padding-top: 1.25rem }
.left-off { --gap: 0.25rem; padding-top: 0.75rem }
.left-off li { flex-wrap: nowrap }
.next-gap { margin-top: 0.375rem }
