.equation { display: flex; flex-wrap: wrap; gap: 0.5rem 0.625rem; font-size: 1.125rem; font-weight: 600 }
.term { display: flex; gap: 0.625rem; font-variant-numeric: tabular-nums; line-height: 1.3 }
.sign { color: var(--muted-foreground); font-weight: 400 }
.amount { display: grid; justify-items: center; align-content: start; text-align: center }
.amount small { max-width: 9rem; color: var(--muted-foreground); font-size: 0.75rem; font-weight: 400 }
