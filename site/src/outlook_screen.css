.columns { align-items: stretch; --gap: 1rem }
.list { max-height: 16rem; overflow-y: auto }
