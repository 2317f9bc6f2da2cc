.notebook { margin-top: 1.25rem; padding: 0.5rem 1.1rem 1.2rem; border-radius: 14px; background: var(--sheet); box-shadow: var(--lift) }
.notebook :global([role="tabpanel"]) { padding-top: 0.6rem }
h3 { margin: 0; font-size: 1.05rem }
p { margin: 0 }

.cards { display: grid; grid-template-columns: repeat(auto-fill, minmax(17rem, 1fr)); gap: 0.7rem; margin-top: 0.7rem }
article { padding: 0.7rem 0.8rem; border: 1px solid var(--rule); border-radius: 10px }
article p { margin-top: 0.3rem; line-height: 1.3 }
.profile { display: grid; grid-template-columns: auto 1fr; gap: 0.7rem }
.profile i { display: block; color: var(--muted-foreground); font-size: 0.82rem }
.today { color: var(--gold); font-weight: 600 }
