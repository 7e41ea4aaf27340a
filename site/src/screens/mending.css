.mending[open] {
  display: grid;
  grid-template-columns: 1fr 1.15fr;
  gap: 1.75rem;
  align-items: center;
  width: min(46rem, 100vw - 1.5rem);
  max-width: none;
}

form { display: grid; gap: .7rem }
form > * { margin: 0 }
h2 { font-size: 1.6rem }
fieldset { display: grid; gap: .4rem; padding: 0; border: 0 }
button { width: 100% }
.key-help { text-align: center }
.preview { width: 100% }

.choice {
  position: relative;
  display: flex;
  align-items: center;
  gap: .7rem;
  padding: .4rem .8rem .4rem .5rem;
  border: 2px solid #e4d2ae;
  border-radius: 10px;
  background: #fffaf0;
  font-size: 1rem;
  font-weight: normal;
  cursor: pointer;
  --swatch: 2.2rem;
}

.choice input { position: absolute; inset: 0; width: 100%; height: 100%; margin: 0; opacity: 0; cursor: inherit }
.choice em { color: var(--primary); white-space: nowrap }
.choice small { margin-left: auto; white-space: nowrap }
.choice:has(:checked) { border-color: var(--primary); background: #fff }
.choice:has(:focus-visible) { outline: 2px solid var(--primary); outline-offset: 1px }
.choice:has(:disabled) { opacity: .45; cursor: not-allowed }

/* The fabric that tore is faded less, so that the reason can be read. */
.choice:has(em):has(:disabled) { border-style: dashed; background: none; opacity: .8 }

@media (prefers-reduced-motion: no-preference) {
  .sewing { animation: sew .55s ease-in-out infinite alternate }
}

@keyframes sew { to { transform: translate(-6px, 2px) } }

@media (max-width: 600px) {
  .mending[open] { grid-template-columns: 1fr; gap: .75rem }
  .preview { width: 11rem; margin: auto }
}

/* On a short phone that's upright, the words close up, and the hoop takes the height that's left. */
@media (max-width: 600px) and (min-height: 481px) and (max-height: 840px) {
  .mending[open] { gap: .4rem; max-height: calc(100dvh - .5rem); padding: 1.2rem }
  .preview { width: clamp(4rem, 100dvh - 27.5rem, 11rem) }
  form { gap: .5rem }
  h2 { font-size: 1.3rem }
  form > p { font-size: .9rem; line-height: 1.2 }
  .choice { gap: .5rem; padding: .35rem .5rem; font-size: .9rem; line-height: 1.25; --swatch: 1.8rem }
}

/* On a phone that's on its side, the choices are two abreast, each with its count under its name. */
@media (max-height: 480px) {
  .mending[open] { grid-template-columns: 1fr 3.4fr; gap: .8rem; max-height: calc(100dvh - .5rem); padding: 1.1rem 1.3rem }
  .preview { width: 100% }
  form { gap: .4rem }
  h2 { font-size: 1.3rem }
  form > p { font-size: .9rem; line-height: 1.2 }
  fieldset { grid-template-columns: 1fr 1fr }
  .choice { display: grid; grid-template: "swatch name" "swatch count" / auto 1fr; gap: 0 .4rem; padding: .25rem .4rem; font-size: .85rem; line-height: 1.25; --swatch: 1.7rem }
  .choice :global(.swatch) { grid-area: swatch }
  .choice span { grid-area: name }
  .choice small { grid-area: count; margin-left: 0; font-size: inherit }
}

@media (pointer: coarse) { .key-help { display: none } }
