.masthead { display: flex; flex-wrap: wrap; align-items: center; gap: 0.6rem 0.9rem; padding-block: 1rem 1.25rem }

.masthead > :global(svg) {
  width: 2.5rem;
  height: 2.5rem;
  padding: 0.5rem;
  border-radius: 10px;
  background: var(--plan);
  color: var(--card);
}

hgroup { display: block; flex: 1 1 16rem; margin: 0 }
h1 { font-size: 1.2rem }
.masthead p { margin: 0; color: var(--muted-foreground); font-size: 0.85rem }

@media (width < 48rem) {
  hgroup { flex-basis: 80% }
  #source { flex: 1 }
}
