.stall { display: flex; align-items: center; justify-content: start; gap: 1rem; width: 100%; text-align: start }
.stall:hover { border-color: var(--rind) }
.stall > span { display: grid }
strong { font: 700 1.2rem var(--font-heading) }
svg { flex: none; width: 4.5rem; height: 4.25rem }
