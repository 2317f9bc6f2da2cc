.neighbor { display: grid; grid-template-columns: auto 1fr; gap: 0.7rem; padding: 0.65rem 0; border-top: 1px solid var(--rule) }
p { margin: 0 }
.doing { line-height: 1.35 }
.tags { display: flex; flex-wrap: wrap; align-items: center; gap: 0.2rem 0.6rem; color: var(--muted-foreground); font-size: 0.85rem }
.tags:has(:global(.badge)) { margin-top: 0.25rem }
.actions { --gap: 0.35rem; margin-top: 0.4rem }

q {
  display: block;
  margin-top: 0.4rem;
  padding: 0.45rem 0.65rem;
  border-radius: 2px 12px 12px;
  background: var(--paper);
  font: 1rem / 1.35 var(--font-heading);
}

.greeting { font-weight: 600 }

.just-told small { display: block; margin-top: 0.4rem; color: var(--muted-foreground); font-size: 0.82rem }
.verdict { margin-top: 0.1rem }
.just-told button { margin-top: 0.3rem; font-size: 0.9rem }

/* Whatever is scrolled into view stays clear of the scene's "More people below". */
.neighbor, button { scroll-margin-bottom: 1.75rem }
