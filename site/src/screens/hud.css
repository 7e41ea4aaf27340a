/* Each window gets one of five layouts, by its size in pixels.

                       Up to 760 across    Up to 900    Wider
     Up to 480 tall    short and narrow    short        short
     Taller            narrow              medium       wide

   The first rules are the wide layout, and the others say how they differ from it. The camera has
   to know where the labels are, so rules/camera.stet has the 480 and the 760 too. If you move a
   boundary, move it there, and in `windows` in helpers.tests. */

.hud {
  position: fixed;
  inset: 0;
  display: grid;
  grid-template: "room hint tools" auto "left . right" 1fr "bag parts ." auto / 1fr auto 1fr;
  gap: .5rem .75rem;
  align-items: start;
  padding: .75rem;
  touch-action: none;
  user-select: none;
  -webkit-user-select: none;
}

/* A woven name tape, sewn on with running stitch. */
.label {
  margin: 0;
  padding: .5rem 1rem;
  border-radius: 10px;
  background: var(--linen);
  outline: 1.5px dashed var(--thread);
  outline-offset: -5px;
  box-shadow: 0 3px 10px #0006;
}

small { display: block; color: var(--faded-ink); font-size: .75rem; line-height: 1.2; white-space: nowrap }
ul { display: flex; margin: 0; padding: 0; list-style: none }
li { margin: 0 }

header { grid-area: room; justify-self: start; display: grid; grid-template: "number tally" "name name"; column-gap: .5rem }
.tally { grid-area: tally; display: flex; align-items: center; gap: .2rem; margin: 0 0 0 auto; color: var(--berry); font-size: .75rem; line-height: 1.2; white-space: nowrap }
.tally :global(svg) { width: 1em; height: 1em }
h1 { grid-area: name; margin: 0; font-size: 1.2rem; line-height: 1.2; white-space: nowrap }

.hint { grid-area: hint; justify-self: center; max-width: 36rem }
.hint p { padding: .65rem 1.2rem; font-size: 1.05rem; line-height: 1.35; text-align: center }

.tools { grid-area: tools; display: flex; gap: .5rem; justify-self: end }

.tools button {
  width: 2.7rem;
  height: 2.7rem;
  padding: 0;
  border: 0;
  border-radius: 50%;
  background: var(--linen);
  color: var(--ink);
  box-shadow: inset 0 0 0 3px var(--linen), inset 0 0 0 4.5px var(--thread), 0 3px 10px #0006;
}

.bag { grid-area: bag; place-self: end start; --swatch: 1.6rem }
.bag ul { gap: .6rem; margin-top: .2rem }
.bag li { display: flex; align-items: center; gap: .2rem }
.bag .none { opacity: .4 }

.parts { grid-area: parts; place-self: end center; gap: .15rem; padding: .5rem; --swatch: 1.8rem }

.parts li {
  position: relative;
  display: grid;
  grid-template-columns: auto 1fr;
  column-gap: .35rem;
  align-items: center;
  width: 7.1rem;
  padding: .3rem .4rem;
  border-radius: 7px;
}

.parts li :global(.swatch) { grid-row: span 2 }
.parts b { font-size: .85rem; line-height: 1.1 }
.parts [aria-current=true] { background: var(--ink); color: var(--linen) }
.parts [aria-current=true] small { color: #ecd6ae }
.parts .torn b { color: #c5322b }
.parts .torn[aria-current=true] b { color: #ffa79f }

.darn { position: absolute; inset: 0; width: 100%; height: 100%; border-radius: inherit }
.darn :global(.needle) { position: absolute; top: 1px; left: 1px; width: 1.15rem; height: 1.15rem }

progress { grid-column: span 2; width: 100%; height: 4px; margin-top: .25rem; appearance: none; border: 0; background: #8a6a4a44 }
progress::-webkit-progress-bar { background: none }
progress::-webkit-progress-value { background: #e0a12e }
progress::-moz-progress-bar { background: #e0a12e }

/* In any layout, a part's box is a small stack unless the window has room for six big ones. */
@media (width <= 1240px) {
  .parts li { display: flex; flex-direction: column; width: 3.9rem; padding: .25rem .2rem }
  .parts small { font-size: .68rem }
  .parts b { font-size: .68rem }
}

/* Medium, as on an upright tablet. The row of parts starts beside the bag, and may run on below the buttons. */
@media (height >= 481px) and (760px < width <= 900px) {
  .hud { grid-template: "room hint hint tools" auto "left left right right" 1fr "bag bag parts parts" auto / min-content auto 1fr min-content }
  .parts { justify-self: start }
}

/* Narrow, as on an upright phone. The hint, the bag and the row of parts each get a line. */
@media (height >= 481px) and (width <= 760px) {
  .hud {
    grid-template: "room tools" auto "hint hint" 1fr "bag bag" auto "parts parts" auto "left right" auto / 1fr 1fr;
    padding: .5rem;
  }

  .hint p { font-size: .92rem }
  .bag { --swatch: 1.3rem }
  .bag small { display: none }
  .parts { justify-self: stretch; gap: 0; padding: .4rem }
  .parts li { flex: 1; width: 0 }
}

/* Short, as on a phone that's on its side. The bag moves up, under the room's label. */
@media (height <= 480px) and (width > 760px) {
  .hud { grid-template: "room hint tools" auto "bag hint ." 1fr "left parts right" auto / 1fr auto 1fr }
}

/* Short and narrow, as on a small one. The row of parts starts under the bag, to leave room for the buttons. */
@media (height <= 480px) and (width <= 760px) {
  .hud { grid-template: "room room hint tools" auto "bag bag hint ." 1fr "left parts parts right" auto / min-content auto 1fr min-content }
}

/* In both short layouts, the room needs all the height that it can get. */
@media (height <= 480px) {
  .hud { gap: .35rem; padding: .4rem }
  .label { padding: .4rem .7rem }
  .hint p { padding: .5rem .8rem; font-size: .82rem }
  h1 { font-size: 1rem }
  .bag { align-self: start; --swatch: 1.1rem }
  .bag small, .parts small { display: none }
  .parts { padding: .35rem; --swatch: 1.3rem }
  .parts li { width: 3.3rem }
}

@media (prefers-reduced-motion: no-preference) {
  .hint p, .bag b { animation: pop .35s ease-out }
}

@keyframes pop { from { opacity: 0; transform: scale(1.15) } }
