/* The house is measured in ems, so that it grows and shrinks with the screen as one piece. */
.map[open] {
  --timber: #8a5a32;
  --tiles: repeating-linear-gradient(#b8483e 0 .65em, #9c3a32 .65em .8em);
  display: grid;
  grid-template: "house" auto / minmax(0, 1fr);
  width: min(36em, 100vw - .5rem);
  max-width: none;
  max-height: calc(100dvh - .5rem);
  padding: .9em;
  font-size: clamp(14px, min(2.7vw, 3.6dvh), 24px);
  outline-offset: -6px;
}

/* The title and the button are in the sky, on either side of the roof. */
hgroup, .row, .house { grid-area: house; margin: 0 }
hgroup { place-self: start; padding-left: .2em }
h2 { margin: 0; color: var(--berry); font-size: 1.3em; line-height: 1.2 }
hgroup p { margin: 0; color: var(--faded-ink); font-size: .8em; font-style: italic; line-height: 1.2 }
.row { z-index: 1; place-self: start end }

.house {
  --floor-height: clamp(6.2em, (100dvh - 4.4em) / 3, 7.6em);
  position: relative;
  display: grid;
  grid-template-columns: repeat(22, minmax(0, 1fr));
  grid-auto-rows: var(--floor-height);
}

/* The chimney. */
.house::before { content: ""; position: absolute; top: .1em; right: 22%; width: 1.4em; height: 3em; border-top: .35em solid var(--ink); background: var(--timber) }

.room {
  position: relative;
  isolation: isolate;
  display: grid;
  grid-template: "name tally" auto "scraps scraps" 1fr "reels reels" auto / auto 1fr;
  column-gap: .4em;
  min-width: 0;
  padding: .2em .3em 0;
  border: .16em solid var(--timber);
  border-bottom: .3em solid #c08f55;
  background: radial-gradient(at 50% 0, #ffd27f40, #0000 75%), var(--wallpaper);
  color: var(--linen);
}

.attic { grid-column: 1 / -1; --wallpaper: #4b3947 }
.stairs { grid-column: span 6; --wallpaper: #2f5450 }
.library { grid-column: span 8; --wallpaper: #5a2f38 }
.bathroom { grid-column: span 8; --wallpaper: #2d4c66 }
.laundry { grid-column: span 8; --wallpaper: #45463a }
.nursery { grid-column: span 14; --wallpaper: #38386b }

/* The attic is under the roof, whose tiles run down each side of it. */
.attic {
  --eaves: 31%;
  padding-inline: calc(var(--eaves) + .6em);
  border-width: 0 0 .3em;
  clip-path: polygon(var(--eaves) 0, calc(100% - var(--eaves)) 0, 101% 100%, -1% 100%);
}

.attic::before {
  content: "";
  position: absolute;
  inset: 0;
  z-index: -1;
  background: var(--tiles);
  clip-path: polygon(0 0, 100% 0, 100% 100%, calc(100% - var(--eaves) / 2) 100%, calc(100% - var(--eaves)) .35em, var(--eaves) .35em, calc(var(--eaves) / 2) 100%, 0 100%);
}

.attic h3, .attic .tally { margin-top: .3em }

.unlit { grid-template: "name" 1fr / 1fr; place-items: center; background: #1a121c; color: #a3929f }
.room :global(.furnishing) { position: absolute; inset: auto .3em 0 auto; z-index: -1; width: 75%; height: 72%; fill: #0004 }
.attic :global(.furnishing) { right: 22%; height: 58% }

h3, .tally { margin: 0; font-size: .9em; line-height: 1.3; white-space: nowrap }
h3 { grid-area: name }
.tally { grid-area: tally; justify-self: end; color: #f6d783 }

.scraps { grid-area: scraps; place-self: start; display: flex; gap: .12em; margin: 0; padding: .12em .2em; border-radius: .3em; background: #1a121cc0; list-style: none; --swatch: 1.3em }
.scraps li { display: flex; margin: 0 }

.reels { grid-area: reels; display: flex; height: min(2.9em, 56px); margin-inline: -.3em }
.reel { position: relative; flex: 0 1 min(3em, 62px); min-width: 0; height: 100%; padding: .25em 0 0; border-radius: .4em; color: #f0e2c8; font-size: 1em; outline-color: #f6d783; outline-offset: -2px }
.reel :global(.spool) { width: 100%; height: 100% }
.reel:enabled:hover { background: #fff2 }
.reel:disabled { color: #9a8f96; opacity: .35 }
.reel[aria-current=location] { background: #f2c14e55; color: #f0625a }
.bed { display: flex; align-items: center; justify-content: center; gap: .2em; flex: 0 1 7.4em; align-self: center; height: calc(100% - .3em); margin: 0 .5em 0 auto; padding: 0 .4em; border-radius: .5em; background: #f6d783; color: var(--ink); font-size: .85em; font-weight: bold; line-height: 1.1; text-align: center; white-space: normal; outline-color: var(--linen); outline-offset: 1px }
.bed:hover { background: var(--linen) }
.token { position: absolute; right: -16%; bottom: 0; z-index: 1; width: auto; height: 62%; filter: drop-shadow(0 0 2px #000); pointer-events: none }
.bed .token { position: static; flex: none; width: 1.9em; filter: none }

/* On an upright phone it's a tall, thin house, with a room to each floor. */
@media (max-width: 559px) {
  .map[open] { grid-template: "title" auto "house" auto "buttons" auto / minmax(0, 1fr); gap: 0; width: min(24em, 100vw - .5rem); font-size: clamp(14px, min(4.2vw, 2.2dvh), 18px) }
  hgroup { grid-area: title; width: 100%; padding: .3em 0 .1em; background: var(--tiles); clip-path: polygon(34% 0, 66% 0, 92% 100%, 8% 100%); text-align: center }
  h2, hgroup p { color: var(--linen) }
  .house::before { display: none }
  .row { grid-area: buttons; place-self: center; margin-top: .3em }
  .house { --floor-height: clamp(5.15em, (100dvh - 9.6em) / 6, 6em) }
  .room { grid-column: 1 / -1; grid-template: "name tally scraps" 1fr "reels reels reels" auto / auto 1fr auto; align-items: baseline; margin-inline: .3em }
  .unlit { grid-template: "name" 1fr / 1fr; align-items: center }
  .scraps { --swatch: 1.2em }
  .attic { --eaves: 8%; margin-inline: 0; padding-inline: calc(var(--eaves) + .1em) }
  .attic .scraps { margin-top: .3em }
  .attic :global(.furnishing) { right: 6% }
  .room :global(.furnishing) { height: 58% }
}
