.input { display: inline-flex; flex: none; width: 8rem }
input { min-width: 0; text-align: end; font-variant-numeric: tabular-nums }
.input:has(:invalid) { border-color: var(--destructive) }
