.map { border-radius: 14px; overflow: hidden; background: #17313d; box-shadow: var(--lift) }
.picture { position: relative; container-type: inline-size }
.picture > svg { display: block; width: 100% }
.caption { margin: 0; padding: 0.55rem 1rem; color: #dbe9ea; font-size: 0.9rem; text-align: center }
.caption b { color: #ffd97a }

/* The button reaches up over its building, so that a click on either one counts. */
.signpost {
  position: absolute;
  display: flex;
  flex-direction: column;
  align-items: center;
  gap: 0.3cqw;
  width: 17cqw;
  padding: 10cqw 0 0;
  translate: -50% -8.7cqw;
  background: none;
  opacity: 1;
  outline: none;
}

.signpost:hover { background: none }

.name {
  padding: 0.15em 0.75em;
  border-radius: 1em;
  background: #fffaf0;
  color: #22333b;
  font: 600 clamp(0.66rem, 1.75cqw, 0.95rem) / 1.4 var(--font-heading);
  white-space: nowrap;
  box-shadow: 0 1px 3px #0005;
  transition: scale 0.15s, background 0.15s;
}

.here .name { background: #f2b92f }
.signpost:is(:enabled:hover, :focus-visible) .name { scale: 1.12; background: #17313d; color: #fff }
.signpost:focus-visible .name { outline: 2px solid #fff }

.expected { --portrait: max(1.05rem, 3.3cqw); display: flex; gap: 1px }
.guess { position: relative; display: flex; border: 1.5px solid #fffaf0; border-radius: 50% }
.doubtful { border: 1.5px dashed #22333b }

.doubtful::after {
  content: "?";
  position: absolute;
  inset: auto -0.2em -0.25em auto;
  width: 1.2em;
  border-radius: 50%;
  background: #22333b;
  color: #fff;
  font: 700 max(0.5rem, 1.2cqw) / 1.2 var(--font-sans);
  text-align: center;
}

@media (prefers-reduced-motion: no-preference) {
  .figure { transition: translate 0.7s ease-in-out }
  .figure:not(.you) { animation: appear 0.7s }
}

@keyframes appear { from, 50% { opacity: 0 } }
