.sign-off { display: flex; flex-wrap: wrap; align-items: center; gap: 1rem }
.sign-off > p { flex: 1 1 14rem; margin: 0 }
.sign-off.is-owed { background: var(--selected) }
