g {
  fill: none;
  stroke: currentColor;
  stroke-width: 3;
  stroke-linecap: round;
  filter: drop-shadow(0 0 1px #04141a) drop-shadow(0 1px 2px #04141a);
}

text {
  fill: currentColor;
  stroke: #04141a;
  stroke-width: 5;
  stroke-linejoin: round;
  paint-order: stroke;
  font-size: 17px;
  font-weight: 700;
  text-anchor: middle;
  dominant-baseline: middle;
}

.crosshair { color: white }
.probe { color: var(--probe); pointer-events: none }
.aiming-from,
.tether { color: var(--seemed); pointer-events: none }
.way { color: white; stroke-dasharray: 10 12; pointer-events: none }
.seemed { color: var(--seemed) }
.seemed circle:not(.edge) { stroke-dasharray: 4 6.7 }
.truth { color: var(--truth) }
.edge { stroke: #04141a; stroke-width: 7 }
.ring line { stroke-width: 1.5 }

@media (prefers-reduced-motion: no-preference) {
  .truth circle { animation: land 0.5s ease-out }
}

@keyframes land {
  from { scale: 4; opacity: 0 }
}

@media (max-width: 600px), (orientation: landscape) and (max-height: 480px) {
  g { stroke-width: 5 }
  text { font-size: 28px }
}
