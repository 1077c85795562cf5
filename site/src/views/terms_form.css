.terms { display: grid; grid-template-columns: repeat(auto-fit, minmax(14rem, 1fr)); gap: 1rem; outline: none }

.terms > .panel { gap: 0.4rem; padding: 0.6rem 1rem 0.9rem }
.terms > .new { border-color: var(--input); border-style: dashed; background: none }

header { justify-content: space-between; min-height: 2rem }
h3 { font-size: 0.9rem }
p { color: var(--muted-foreground); font-size: 0.85rem }

.term {
  display: flex;
  align-items: center;
  justify-content: space-between;
  gap: 0.5rem;
  color: var(--muted-foreground);
  font-weight: normal;
}

.long { flex-wrap: wrap }
.new .input { flex: 1; min-width: 0 }

.retroactive { display: flex; flex-wrap: wrap; align-items: center; gap: 0.25rem 1rem; padding-inline: 1rem }
.retroactive label { font-size: 0.9rem; font-weight: 600 }
