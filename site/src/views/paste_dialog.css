.paste { width: min(62rem, 100vw - 1.5rem); max-width: none }
form { max-width: none }
select { width: auto }

.sheets { display: grid; grid-template-columns: repeat(auto-fit, minmax(min(20rem, 100%), 1fr)); gap: 1.25rem }
.pasted { display: flex; flex-direction: column; gap: 0.4rem; min-width: 0 }
.pasted header { display: flex; align-items: center; justify-content: space-between }
.pasted small { color: var(--muted-foreground) }

textarea {
  width: 100%;
  height: min(16rem, 30dvh);
  field-sizing: fixed;
  font-family: ui-monospace, monospace;
  font-size: 0.8rem;
}

.problems {
  margin: 0;
  padding: 0.5rem 0.75rem;
  border-radius: var(--radius);
  background: var(--destructive-soft);
  color: var(--destructive);
  font-size: 0.85rem;
  list-style: none;
  overflow-wrap: anywhere;
}
