.help { width: min(36rem, 100vw - 1.5rem); background: var(--sheet) }
h2 { font-size: 1.5rem; outline: none }
dl { display: block }
dt { margin-top: 0.8rem; color: var(--gold); font: 600 1.1rem var(--font-heading) }
dd { margin: 0.1rem 0 0 }
