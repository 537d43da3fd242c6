.progress { display: flex; align-items: center; gap: 0.6rem; min-width: 8rem }
.track { flex: 1; height: 0.5rem; border-radius: 1rem; background: var(--accent); overflow: hidden }
.fill { display: block; height: 100%; background: var(--chart-1) }
.complete .fill { background: var(--success-mark) }
.number { min-width: 2.7em; text-align: end }
