.plan { display: grid; grid-template-columns: repeat(3, 1fr); gap: 0.75rem; margin: 0 0 0.75rem; padding: 0; list-style: none }

li {
  display: flex;
  align-items: center;
  gap: 0.6rem;
  margin: 0;
  padding: 0.35rem 0.7rem;
  border: 1px dashed var(--muted-foreground);
  border-radius: 10px;
  line-height: 1.25;
}

b { font: 600 1.02rem / 1.2 var(--font-heading) }
small { display: block; color: var(--muted-foreground); font-size: 0.85rem }
.emblem { display: grid; flex: none; place-items: center; width: 2rem; height: 2rem; border-radius: 50%; background: var(--rule) }
.covered { border: 1px solid var(--gold); background: var(--sheet) }
.covered .emblem { background: #f2b92f; color: #22333b }

@media (width < 60rem) {
  .plan { order: 1; grid-template-columns: 1fr; gap: 0.4rem; margin: 0.75rem 0 0 }
}
