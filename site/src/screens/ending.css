.ending {
  display: grid;
  grid-template-columns: minmax(0, 1fr) minmax(0, 1fr);
  gap: 2.5rem;
  align-items: center;
  max-width: 76rem;
  min-height: 100dvh;
  margin: auto;
  padding: 1.25rem 2rem;
}

figure { margin: 0; text-align: center }
figure :global(svg) { width: 100%; max-height: calc(100dvh - 5.5rem); filter: drop-shadow(0 12px 24px #000a) }
figcaption { margin-top: .5rem; color: #e8d7b6; font-size: 1rem; font-style: italic }

.story { display: flex; flex-direction: column; gap: .9rem; max-height: calc(100dvh - 2.5rem); overflow-y: auto; scrollbar-color: var(--thread) transparent }
h1 { margin: 0; color: var(--berry); font-size: 2.3rem; outline: none; overflow-wrap: anywhere }
h2 { margin: 0; padding-top: .9rem; border-top: 2px dashed var(--thread); font-size: 1.15rem }

dl { display: flex; justify-content: space-between; gap: 1rem; margin: 0 }
dl div { display: flex; flex-direction: column; justify-content: space-between }
dt { color: var(--faded-ink); font-size: .85rem }
dd { margin: 0; font-size: 1.4rem; font-weight: bold; white-space: nowrap }

ol { flex-shrink: 0; margin: 0 -.5rem; padding: 0; overflow-y: auto; list-style: none }

/* A long list scrolls by itself, but always has room to show a repair, however long his name is. */
ol:has(li + li) { flex-shrink: 1; min-height: 6rem }

li { margin: 0 }
li button { display: flex; justify-content: start; align-items: center; gap: .7rem; width: 100%; padding: .35rem .5rem; border-radius: 8px; outline-offset: -2px; text-align: left; --swatch: 2.1rem }
li button:hover { background: #f1e2c2 }
li button[aria-pressed=true] { background: #ecd3a2 }
li b, li small { display: block; line-height: 1.25 }
li small { color: #6b4e36 }
.count { flex: none; width: 1.3rem; font-weight: bold; text-align: right }

.row input { flex: 1 1 9.5rem; width: auto; min-width: 0 }

@media (prefers-reduced-motion: no-preference) {
  .ending { animation: appear 1.2s ease-out }
}

@keyframes appear { from { opacity: 0 } }

@media (max-width: 760px) {
  .ending { grid-template-columns: minmax(0, 1fr); gap: 1rem; padding: .75rem }
  figure :global(svg) { max-height: 62dvh }
  .story { max-height: none }
}

/* In a short window the whole page scrolls, and the portrait stays put if it has a column to itself. */
@media (max-height: 560px) and (min-width: 761px) {
  .ending { align-items: start }
  figure { position: sticky; top: 1rem }
  .story { max-height: none }
}
