.input { display: inline-flex; flex: none; width: 7.25rem }
.percent { width: 4.5rem }
input { min-width: 0; text-align: end; font-variant-numeric: tabular-nums }
.input:has(:invalid) { border-color: var(--destructive) }
