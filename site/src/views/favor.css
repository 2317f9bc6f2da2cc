.favors { width: min(34rem, 100vw - 1.5rem); background: var(--sheet) }
header { --portrait: 3.4rem; display: flex; align-items: center; justify-content: start; gap: 0.8rem }
h2, p { margin: 0 }

.choice {
  display: grid;
  justify-content: stretch;
  gap: 0.15rem;
  width: 100%;
  max-width: none;
  margin: 0.5rem 0 0;
  padding: 0.6rem 0.8rem;
  border: 1px solid var(--rule);
  border-radius: 10px;
  text-align: start;
  white-space: normal;
}

button.choice:hover { border-color: var(--primary); background: var(--paper) }
.choice > b { display: flex; align-items: center; gap: 0.4rem }
.row { --gap: 0.4rem }
select { width: auto }
q { color: var(--muted-foreground); font: italic 1rem var(--font-heading) }
