.reading { --gap: 1.25rem; width: 100%; max-width: 44rem; margin-inline: auto; outline: none; overflow-wrap: anywhere }
.wording { font-family: var(--font-reading); font-size: 1.125rem; line-height: 1.65; white-space: pre-wrap }
.sign-off { display: flex; flex-wrap: wrap; align-items: center; gap: 1rem }
.sign-off > p { flex: 1 1 14rem }
.sign-off.is-owed { background: var(--selected) }
