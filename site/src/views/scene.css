/* Beside the map, this takes the map's height and scrolls within it. */
.scene {
  display: flex;
  flex-direction: column;
  contain: size;
  border-radius: 14px;
  background: var(--sheet);
  box-shadow: var(--lift);
}

.scroll { display: flex; flex: 1; flex-direction: column; overflow-y: auto; padding: 1rem 1.1rem; scrollbar-width: thin }
.scene, h2 { outline: none }
h2 { margin: 0; font-size: 1.45rem }
.blurb, .alone { margin: 0.15rem 0 0.7rem; color: var(--muted-foreground) }
.blurb { font: italic 1rem var(--font-heading) }
.empty-chair { margin: 0 0 0.6rem; color: light-dark(#a8321f, #ff9d8a); font-weight: 600 }
.opening { margin: 0.3rem 0 0.5rem }

blockquote {
  margin: 0 0 0.8rem;
  padding: 0.5rem;
  border: 2px dashed var(--rule);
  color: var(--gold);
  font: italic 1.02rem / 1.4 var(--font-heading);
  text-align: center;
}

/* The sign sticks to the foot of the scene, or of a phone's screen, while a card is cut off. Its own
   place is after the last card, where a blank covers it, so nothing has to be measured. */
.more-below, .blank { height: 1.75rem; margin-inline: -1.1rem }
.blank { position: relative; margin-block: -1.75rem 0; background: var(--sheet) }

.more-below {
  position: sticky;
  bottom: -1rem;
  display: flex;
  align-items: center;
  justify-content: center;
  gap: 0.3rem;
  margin-top: -0.45rem;
  background: #f2b92f;
  color: #22333b;
  font-size: 0.9rem;
  font-weight: 600;
  cursor: pointer;
}

footer { display: grid; gap: 0.55rem; padding: 0.7rem 1.1rem; border-top: 1px solid var(--rule) }
.within-reach { --gap: 0.4rem }
.pockets { display: flex; flex-wrap: wrap; gap: 0.1rem 0.7rem; margin: 0; font-size: 0.9rem }

@media (width < 40rem) { blockquote { font-size: 0.92rem } }
@media (width < 60rem) {
  .scene { contain: none }
  .scroll { overflow-y: visible }
  .more-below { bottom: 0 }
}
