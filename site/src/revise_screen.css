.kinds { display: grid; grid-template-columns: repeat(auto-fit, minmax(14rem, 1fr)); gap: 0.75rem; width: 100% }
.kind { display: flex; align-items: start; gap: 0.75rem; padding: 0.75rem; cursor: pointer }
.kind:has(:checked) { border-color: var(--primary); background: var(--selected) }
.readdressed, .readdressed + .row { grid-column: 1 }
