.chart { padding: 1.9rem 1rem 0 2.9rem; user-select: none }

#plot { position: relative; height: min(clamp(23.5rem, 100svh - 32.5rem, 30rem), 75vw) }
#plot > svg { position: absolute; width: 100%; height: 100%; overflow: visible }

.grid { stroke: var(--border) }
.guide { stroke: var(--input); stroke-dasharray: 4 4; opacity: 0.7 }
text { fill: var(--muted-foreground); font-size: 0.75rem; font-variant-numeric: tabular-nums }
.pay-tick { text-anchor: end; dominant-baseline: middle }
.percent-tick { text-anchor: middle }

polyline { fill: none; stroke-linejoin: round; vector-effect: non-scaling-stroke }
.unclipped { overflow: visible }
.area { fill: var(--plan); opacity: 0.09 }
.curve { stroke: var(--plan); stroke-width: 3 }
.pinned { stroke: var(--input); stroke-width: 2 }
.uncapped { stroke: var(--plan); stroke-width: 1.5; stroke-dasharray: 2 4; opacity: 0.6 }

.legend { display: flex; flex-wrap: wrap; justify-content: center; gap: 0.25rem 1.25rem; margin: 0; padding: 0 }
li { display: flex; align-items: center; gap: 0.4rem; margin: 0; color: var(--muted-foreground); font-size: 0.8rem }
li::before { content: ""; width: 10px; height: 10px; border-radius: 50% }
li.step-key::before { border-radius: 2px; background: var(--plan) }
.rate-key::before { border: 2.5px solid var(--plan); scale: 1.2 }
.quarter-key::before { border: 1.5px solid var(--input) }
.leak-key::before { background: var(--leak) }
li.pinned-key::before { width: 16px; height: 2px; border-radius: 0; background: var(--input) }
