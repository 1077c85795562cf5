.arrow { color: var(--foreground) }
.rising { color: var(--leak) }
#falling-head { fill: var(--foreground) }
#rising-head { fill: var(--leak) }

line { stroke: currentColor; stroke-width: 2; stroke-linecap: round }
circle { fill: currentColor }

text {
  fill: currentColor;
  stroke: var(--card);
  stroke-width: 3;
  stroke-linejoin: round;
  paint-order: stroke;
  font-size: 0.75rem;
  text-anchor: middle;
}

tspan { font-size: 0.85rem; font-weight: 650 }

@media (width < 40rem) {
  text, tspan { font-size: 0.65rem }
}
