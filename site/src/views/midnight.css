.midnight {
  display: grid;
  justify-items: center;
  align-content: center;
  gap: 0.9rem;
  min-height: 38rem;
  padding: 2rem 1.25rem;
  border-radius: 14px;
  background: radial-gradient(120% 90% at 50% 0, #2b3672, #0e1330 70%);
  color: #e8e9f6;
  text-align: center;
}

h2 { margin: 0; font-size: 3rem; font-style: italic; outline: none }
p { margin: 0 }
.outcomes { display: flex; flex-wrap: wrap; justify-content: center; gap: 0 1.2rem; color: #aab0d8 }
.done { color: #ffd97a; font-weight: 600 }
.question { font: 1.3rem var(--font-heading) }
.terms { max-width: 36rem; color: #aab0d8 }

.candidates { display: grid; grid-template-columns: repeat(auto-fit, minmax(9rem, 1fr)); gap: 0.6rem; width: 100%; margin-block: 0.5rem }

.candidate {
  --portrait: 5rem;
  display: flex;
  flex-direction: column;
  align-items: center;
  justify-content: start;
  gap: 0.3rem;
  padding: 1rem 0.6rem;
  border: 1px solid #ffffff24;
  border-radius: 12px;
  background: #ffffff0d;
  color: inherit;
  text-align: center;
  white-space: normal;
  opacity: 1;
}

.candidate:enabled:hover { background: #ffffff1f }
.candidate:disabled { border-color: transparent; background: none }
.candidate[aria-pressed="true"] { border-color: #f2b92f; background: #f2b92f24; box-shadow: 0 0 24px #f2b92f55 }
.candidate b { font: 600 1.2rem var(--font-heading) }
.about { display: flex; flex: 1; flex-direction: column; gap: 0.4rem; font-size: 0.88rem; line-height: 1.3 }
.about :is(i, small) { color: #aab0d8 }
.about small { margin-top: auto }
.standing { color: #ffd97a }
button.primary { min-width: 13rem; border: 0; background: #f2b92f; color: #1b1a2e; font-weight: 600 }

@media (width < 40rem) { .candidate { --portrait: 3.2rem; padding-block: 0.6rem } }
@media (prefers-reduced-motion: no-preference) { .midnight { animation: fall 0.9s } }
@keyframes fall { from { opacity: 0 } }
