/* Leaving a field can change what's here. If that moved the page, the click that left would miss. */
#evidence { contain: size; min-height: 37rem; overflow-y: auto; outline: none }
#evidence.tall { min-height: 46rem }
#evidence > * { flex: none }

.story { min-height: 3lh; font-size: 1.15rem; line-height: 1.35; overflow-wrap: anywhere }
.note { color: var(--muted-foreground); font-size: 0.85rem }
.note strong { color: var(--foreground) }

.dropped, .receipt { margin: 0; padding: 0.6rem 0.8rem; border-radius: var(--radius) }
.dropped { background: var(--success-soft); color: var(--success) }

.receipt { display: grid; grid-template-columns: 1fr; gap: 0.15rem; background: var(--paper) }
.receipt div { display: flex; align-items: baseline; justify-content: space-between; gap: 1rem }
.receipt dd { margin: 0; font-variant-numeric: tabular-nums }
.total > * { color: var(--foreground); font-size: 1rem; font-weight: 650 }
.receipt.held { background: var(--leak-soft) }
.held .total > * { color: var(--leak) }

.tally { display: grid; gap: 0.25rem; margin-top: auto; padding-top: 0.75rem; border-top: 1px solid var(--border) }
.tally :is(h3, p) { font-size: 0.85rem }
.tally p { display: grid; grid-template-columns: 7.5rem 1fr 2.5rem; align-items: center; color: var(--muted-foreground) }
.tally .number { color: var(--foreground); text-align: end }
.bar { height: 0.5rem; border-radius: 0.25rem; background: var(--leak); transition: width 150ms }

.all-clear { display: grid; justify-items: center; gap: 0.5rem; margin: auto; padding: 1.5rem; text-align: center }
.all-clear :global(svg) { width: 3rem; height: 3rem; color: var(--plan) }
.all-clear p { color: var(--muted-foreground) }
