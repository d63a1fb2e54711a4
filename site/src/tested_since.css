.since { display: grid; grid-template-columns: minmax(0, 1fr) auto; align-items: end; gap: .375rem; padding-top: 1rem; border-top: 1px solid var(--border) }
.since small { grid-column: 1 / -1 }
