.columns { align-items: stretch; --gap: 1.5rem }
.list { max-height: 16rem; overflow-y: auto }
