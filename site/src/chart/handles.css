/* A handle is larger than its mark, so that a finger can find it. */
.handle {
  position: absolute;
  display: grid;
  place-items: center;
  min-width: 28px;
  height: 28px;
  translate: -50% -50%;
  border-radius: 14px;
  cursor: ns-resize;
  touch-action: none;
}

.handle:is(:hover, :focus-visible, .held) { z-index: 1 }

span {
  padding: 0.15rem 0.55rem;
  border-radius: 1rem;
  background: var(--foreground);
  color: var(--card);
  font-size: 0.75rem;
  font-variant-numeric: tabular-nums;
  font-weight: 600;
  white-space: nowrap;
}

.threshold { translate: -50% -115%; cursor: ew-resize }
.cap { translate: 0.5rem -50% }
:is(.threshold, .cap):is(:hover, .held) span { background: var(--plan) }
.threshold span::before { content: "↔ " }
.cap span::before { content: "↕ " }

:is(.step, .rate)::before {
  content: "";
  width: 15px;
  height: 15px;
  border: 3px solid var(--plan);
  border-radius: 50%;
  background: var(--card);
  transition: box-shadow 120ms;
}

.handle.step::before { border: 2px solid var(--card); border-radius: 4px; background: var(--plan) }

:is(.step, .rate):is(:hover, .held)::before {
  box-shadow: 0 0 0 6px color-mix(in srgb, var(--plan) 25%, transparent);
}

:is(.step, .rate) span { position: absolute; bottom: 100%; opacity: 0; pointer-events: none }
:is(.step, .rate):is(:hover, :focus-visible, .held) span { opacity: 1 }

@media (width < 40rem) {
  span { padding-inline: 0.3rem; font-size: 0.65rem }
  .threshold span::before { content: none }
}
