.title {
  position: fixed;
  inset: 0;
  display: grid;
  padding: .75rem;
  overflow: auto;
  background: #1a121c66;
}

.cover {
  display: grid;
  grid-template-columns: 1fr 1.5fr;
  gap: 1.5rem 2rem;
  align-items: center;
  max-width: 54rem;
  margin: auto;
}

.cover > svg { width: 100%; overflow: visible }
.blurb { display: grid; gap: 1rem }
.blurb p { margin: 0; font-size: 1.08rem; line-height: 1.5 }
h1 { margin: 0; color: var(--berry); font-size: clamp(2rem, 5vw, 3rem); line-height: 1 }
h1 small { display: block; color: var(--faded-ink); font-size: .5em; font-style: italic; font-weight: normal }
h2 { margin: 0 0 1rem; font-size: 1.6rem }

.paused { width: min(54rem, 100vw - 1.5rem); max-width: none }
.paused .row { justify-content: center; margin-top: 1.5rem }

.guide { grid-column: 1 / -1; display: grid; gap: 1rem; padding-top: 1.25rem; border-top: 2px dashed var(--thread) }
ul { display: flex; flex-wrap: wrap; justify-content: space-between; gap: .6rem 1.1rem; margin: 0; padding: 0; list-style: none }
li { display: flex; align-items: center; gap: .45rem; margin: 0; --swatch: 2.2rem }
.keys { font-size: .92rem }
.darning { display: none; align-items: center; gap: .45rem; margin: 0; font-size: .92rem; line-height: 1.25; text-align: left }
.darning :global(.needle) { flex: none; width: 1.7rem; height: 1.7rem }

kbd {
  display: grid;
  place-items: center;
  width: 1.7rem;
  height: 1.7rem;
  padding: 0;
  border: 1px solid var(--thread);
  border-bottom-width: 3px;
  border-radius: 6px;
  background: #fff;
  color: var(--ink);
  font: bold .9rem system-ui, sans-serif;
}

@media (prefers-reduced-motion: no-preference) {
  .rocking { animation: rock 2.4s ease-in-out infinite alternate }
}

@keyframes rock { from { transform: translateX(-3px) rotate(-7deg) } to { transform: translateX(3px) rotate(7deg) } }

@media (max-width: 600px) {
  .cover { grid-template-columns: 1fr; gap: 1rem; text-align: center }
  .cover > svg { width: 10rem; margin: auto }
  .cover .row { justify-content: center }
  .fabrics { display: grid; grid-template-columns: 1fr 1fr; text-align: left }
  .fabrics b { display: block }
  .keys { justify-content: center }
}

/* On a short phone that's upright, both menus close up to make room for the needle. */
@media (any-pointer: coarse) and (max-width: 600px) and (min-height: 481px) and (max-height: 740px) {
  .cover, .paused { padding: 1.25rem }
  .cover, .blurb, .guide { gap: .7rem }
  .cover > svg { width: clamp(5rem, 100dvh - 29rem, 10rem) }
  .guide { padding-top: .7rem }
  .paused h2 { margin-bottom: .4rem }
  .paused .row { margin-top: .75rem }
}

/* On a phone that's on its side, the buttons have to show, since they're the way to the map. */
@media (max-height: 480px) {
  .paused { padding: 1.1rem 1.4rem }
  .paused h2 { margin-bottom: .4rem; font-size: 1.3rem }
  .paused .guide { gap: .5rem; padding-top: .6rem }
  .paused .fabrics b { display: inline }
  .paused li { --swatch: 1.7rem }
  .paused .row { margin-top: .75rem }
}

@media (pointer: coarse) { .keyboard-only { display: none } }
@media (any-pointer: coarse) { .darning { display: flex } }
