.input { display: inline-flex; flex: none; width: 8rem }
.input > :global(input) { min-width: 0; text-align: end; font-variant-numeric: tabular-nums }
.input:has(:global(:invalid)) { border-color: var(--destructive) }
