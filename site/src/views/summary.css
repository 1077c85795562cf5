.figures { display: grid; grid-template-columns: repeat(4, minmax(0, 1fr)); gap: 1rem; margin: 0 }
.figures > div { padding-inline-start: 0.9rem; border-inline-start: 3px solid var(--plan) }
.leaking > div + div { border-color: var(--leak) }

dt, dd { margin: 0; color: var(--muted-foreground); font-size: 0.85rem }

dt + dd {
  color: var(--foreground);
  font-size: clamp(1.15rem, 2.2vw, 1.75rem);
  font-variant-numeric: tabular-nums;
  font-weight: 650;
  letter-spacing: -0.02em;
  line-height: 1.25;
}

.comparison { font-weight: 600 }
.more { color: var(--leak) }
.less { color: var(--plan) }

/* A figure that began to wrap during a drag would move the plot, so these always take two lines. */
@media (width < 72rem) {
  .share { display: block }
  .comparison { min-height: 2lh }
}

@media (width < 48rem) {
  .figures { grid-template-columns: repeat(2, minmax(0, 1fr)) }
}
