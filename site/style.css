@import "stet/look";

@palette { color: #1f6f80; gray: warm }

:root {
  --font-size: 0.9375rem;
  --font-heading: "Iowan Old Style", "Palatino Linotype", Palatino, Georgia, "Liberation Serif", serif;
  --paper: light-dark(#f4ecdc, #14202a);
  --sheet: light-dark(#fffbf2, #1d2c38);
  --rule: light-dark(#e2d6bd, #334655);
  --gold: light-dark(#8a5d00, #f2c75c);
  --lift: 0 1px 2px #0002, 0 6px 20px #0001;
}

h2, h3 { font-family: var(--font-heading) }
button.small { background: light-dark(#ece1c8, #314556) }
button.small:enabled:hover { background: light-dark(#e0d0ab, #3f586d) }

html, body { background: var(--paper) }

.page { max-width: 1320px; margin: 0 auto; padding: 0 1.25rem 3rem }

.masthead { display: flex; flex-wrap: wrap; align-items: center; gap: 0.25rem 2rem; padding: 0.7rem 0 }
.masthead h1 { margin: 0; font-size: 1.6rem; font-style: italic }
.tools { --gap: 0 }

.dial { display: flex; flex: 1; align-items: center; gap: 1rem }
.dial p { margin: 0; min-width: 11.5em; font: 1.15rem var(--font-heading); white-space: nowrap }
.hours { display: flex; align-items: center; gap: 5px }
.hours i { width: 9px; height: 9px; border: 1.5px solid var(--muted-foreground); border-radius: 50% }
.hours .past { background: var(--muted-foreground) }
.hours .now { width: 15px; height: 15px; border-color: var(--gold); background: #f2b92f }

.lost-save { margin: 0 0 0.75rem }

.day { display: grid }
.play { display: grid; grid-template-columns: minmax(0, 1fr) 25rem; gap: 1.25rem }

@media (width < 40rem) {
  .masthead { gap: 0 0.5rem; padding: 0.4rem 0 0.5rem }
  .masthead h1 { font-size: 1.15rem }
  .tools button { padding-inline: 0.35rem; font-size: 0.8rem }
  .dial { flex-basis: 100%; order: 1; justify-content: space-between }
  .dial p { min-width: 0; font-size: 1.05rem }
}

@media (width < 60rem) {
  .page { padding-inline: 0.6rem }
  .play { grid-template-columns: minmax(0, 1fr); gap: 0.75rem }
}

/* Each place has a color of its own, wherever a timetable names it. */
.place {
  padding: 0.15rem 0.4rem;
  border: 1.5px solid transparent;
  border-radius: 6px;
  background: color-mix(in srgb, var(--hue, #888) 26%, transparent);
  color: var(--foreground);
  font-size: 0.85rem;
  white-space: nowrap;
}

.place.told { border-color: var(--hue, #888); background: none; font-style: italic }
.place.doubtful { border: 1.5px dashed var(--hue, #888); background: none; color: var(--muted-foreground) }
.place.doubtful::after { content: "?" }

.place-inn { --hue: #c8553a }
.place-bakery { --hue: #e07fa6 }
.place-post { --hue: #8e62b5 }
.place-chapel { --hue: #7c8794 }
.place-quay { --hue: #3577c9 }
.place-yard { --hue: #9a6a35 }
.place-mill { --hue: #55a043 }
.place-beach { --hue: #e2b020 }
.place-lighthouse { --hue: #1fa7ad }
