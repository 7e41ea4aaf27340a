@import "stet/look";

@palette { color: #b8483e; gray: warm }

:root {
  --night: #241a24;
  --ink: #3a2318;
  --faded-ink: #75573d;
  --berry: #a53a31;
  --linen: #fbf1dc;
  --thread: #c9a574;
  --radius: 12px;
  --font-heading: "Iowan Old Style", "Palatino Linotype", Palatino, Georgia, serif;
  --font-sans: var(--font-heading);
  --font-size: 17px;
  color-scheme: light;
}

body { margin: 0; background: var(--night); color: var(--ink) }

/* The patterns wouldn't paint if this were `display: none`. */
.weaves { position: absolute; width: 0; height: 0 }

/* Whatever he can touch has a dark outline and a bright top edge. */
.inked { stroke: #2e1b16; stroke-width: 3; stroke-linejoin: round; stroke-linecap: round }
.shine { stroke: #fff1cf; stroke-opacity: .45 }

@media (prefers-reduced-motion: no-preference) {
  .bobbing { animation: bob 1.6s ease-in-out infinite alternate }
  .breathing, .flickering { transform-box: fill-box; transform-origin: bottom }
  .breathing { animation: swell 1.8s ease-in-out infinite alternate }
  .flickering { animation: swell .3s ease-in-out infinite alternate }
  .snoring { animation: snore 3.6s ease-out infinite }
  .running { animation: run .25s linear infinite }
  .beckoning { animation: beckon .8s ease-in-out infinite alternate }
}

@keyframes bob { from { transform: translateY(-5px) rotate(-12deg) } to { transform: translateY(5px) rotate(8deg) } }
@keyframes swell { to { transform: scaleY(1.07) } }
@keyframes snore { from, to { opacity: 0 } 30% { opacity: 1 } to { transform: translate(10px, -30px) } }
@keyframes run { to { stroke-dashoffset: -75 } }
@keyframes beckon { to { transform: translateX(14px) } }

.swatch { flex: none; width: var(--swatch, 1.4rem); height: var(--swatch, 1.4rem) }

/* A menu is a piece of linen with a stitched hem. */
.sampler {
  border-radius: 18px;
  box-shadow: 0 12px 50px #0008;
  padding: 2rem;
  border: 0;
  background: var(--linen);
  color: var(--ink);
  outline: 2px dashed var(--thread);
  outline-offset: -10px;
}

.sampler .row > *, .sampler .primary { min-height: 2.7rem; padding-inline: 1.1rem; font-size: 1.05rem }
.sampler .row > button:not(.primary) { background: #ecdab4; color: var(--ink) }
.sampler .row > button:not(.primary):hover { background: #e2ca9a }

dialog.confirm { background: var(--linen) }
dialog::backdrop { background: #1a121c99; backdrop-filter: none }
