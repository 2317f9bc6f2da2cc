h3 { margin: 0; font-size: 1.05rem; outline: none }
p { margin: 0 }
select { width: auto }

.day-verdict { margin-top: 0.7rem; padding-left: 0.6rem; border-left: 3px solid #f2b92f; font: 1.05rem / 1.35 var(--font-heading) }
.story-end { padding-top: 0.5rem; border-top: 1px solid var(--rule); font-style: italic }

.journal { margin: 0.5rem 0 0; padding: 0; list-style: none }

.journal li {
  display: grid;
  grid-template-columns: 3.5rem 6.5rem 1fr;
  align-items: baseline;
  gap: 0.3rem 0.8rem;
  margin: 0;
  padding: 0.5rem 0;
  border-top: 1px solid var(--rule);
}

.journal .place { text-align: center }

@media (width < 40rem) {
  .pager { justify-content: space-between }
  select { order: -1; width: 100% }
  .journal p { grid-column: 1 / -1 }
}
