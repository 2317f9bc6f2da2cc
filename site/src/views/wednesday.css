.wednesday { display: grid; grid-template-columns: minmax(0, 1fr); gap: 1.25rem }
header, .fate, .truth { border-radius: 14px; background: var(--sheet); box-shadow: var(--lift) }
header { display: grid; grid-template-columns: 3fr 2fr; align-items: center; overflow: hidden }
header svg { display: block; width: 100% }
h2, h3, p { margin: 0 }

.summary { display: grid; justify-items: start; gap: 1rem; padding: 1.5rem 2rem; font: 1.15rem / 1.4 var(--font-heading) }
h2 { font-size: 3rem; font-style: italic; outline: none }
.score { font-size: 1.7rem }
.score b { color: var(--gold) }
button { font: 600 0.95rem var(--font-sans) }

.fates { display: grid; grid-template-columns: repeat(auto-fill, minmax(19rem, 1fr)); gap: 0.9rem }
.fate { --portrait: 3.6rem; display: grid; grid-template-columns: auto 1fr; gap: 0.8rem; padding: 1rem; border-top: 4px solid var(--rule) }
.is-ready { border-color: #f2b92f }
h3 { font-size: 1.2rem }
.fate p { margin-top: 0.4rem; font: 1.02rem / 1.4 var(--font-heading) }
.truth { padding: 1.1rem }

@media (width < 60rem) {
  header { grid-template-columns: 1fr }
  .summary { padding: 1.1rem }
}
