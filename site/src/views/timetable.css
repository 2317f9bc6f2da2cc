.hour-grid { --row-background: var(--sheet); border: 0; background: none }
.hour-grid :global(table) { min-width: 58rem; table-layout: fixed }
.hour-grid :global(:is(td, th)) { padding: 0; background: var(--sheet) }
.hour-grid :global(thead th) { padding: 0.4rem 0; text-align: center }
.hour-grid :global(thead th:first-child) { text-align: start }

.who { --portrait: 2rem; display: flex; align-items: center; gap: 0.5rem; font-weight: 600 }
.slot { display: grid; align-content: center; min-height: 3.1rem; padding: 0.15rem 0.2rem; text-align: center }
.now { background: #f2b92f2b }
.slot :global(del), del { color: var(--muted-foreground); font-size: 0.75rem; line-height: 1.2 }

.key { display: flex; flex-wrap: wrap; gap: 0.4rem 1.5rem; margin: 0.8rem 0 0; color: var(--muted-foreground); font-size: 0.85rem }

h3 { margin: 1.5rem 0 0.5rem; font-size: 1.1rem }
.dependability { display: flex; flex-wrap: wrap; gap: 0.8rem 0.4rem; margin: 0; padding: 0; list-style: none }
.dependability li { display: grid; align-content: end; width: 4.2rem; margin: 0; font-size: 0.85rem; line-height: 1.3; text-align: center }
.dependability small { color: var(--muted-foreground); font-size: 0.75rem }
.bar { margin: 0.15rem 0.6rem; border-radius: 4px 4px 0 0; background: var(--primary) }
