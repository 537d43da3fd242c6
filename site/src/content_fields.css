textarea { min-height: 18rem; font-family: var(--font-reading); font-size: 1.05rem; line-height: 1.6 }
.picker { display: grid; gap: 0.4rem }
.picker .field-error { flex-basis: 100% }
.reach { padding: 0.6rem 0.75rem; border-radius: var(--radius); background: var(--selected) }
.reach.warning { background: var(--warning-soft) }
