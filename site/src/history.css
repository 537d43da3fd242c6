.changes { --gap: 0.75rem; border-inline-start: 3px solid var(--primary) }
.history > h2 { margin-block: 0 0.5rem }
.history small { font-weight: 400 }
