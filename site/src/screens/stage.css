.stage { position: fixed; inset: 0; width: 100%; height: 100%; max-width: none; transition: opacity .4s; user-select: none }
.stage.leaving { opacity: 0 }
.stage.leaving.lingering { transition: opacity 1s .8s }

.aim polyline {
  fill: none;
  stroke: var(--linen);
  stroke-width: 4;
  stroke-linecap: round;
  stroke-dasharray: 12 16;
  opacity: .7;
}

.burst { animation: fade 1s ease-in forwards }

.burst text {
  font-size: 30px;
  font-style: italic;
  font-weight: bold;
  text-anchor: middle;
  stroke: var(--night);
  stroke-width: 6;
  stroke-linejoin: round;
  paint-order: stroke;
}

@media (prefers-reduced-motion: no-preference) {
  .burst text { animation: rise 1s ease-out forwards }
  .burst circle { animation: scatter .7s cubic-bezier(.1, .8, .3, 1) forwards }
}

@keyframes fade { 50% { opacity: 1 } to { opacity: 0 } }
@keyframes rise { to { transform: translateY(-36px) } }
@keyframes scatter { from { transform: translateY(60px) scale(.4) } }
