/* It leaves room in the window for the words and the button, even if a verdict adds a line. */
#board {
  --room: 176px;
  position: relative;
  justify-self: center;
  width: min(100%, (100svh - var(--room)) * 4 / 3);
  scroll-margin-bottom: 32px;
  aspect-ratio: 4 / 3;
  overflow: hidden;
  border-radius: 14px;
  background: var(--panel);
  box-shadow: 0 12px 40px #0007;
  cursor: crosshair;
  user-select: none;
}

#board > :global(*) { position: absolute; inset: 0; width: 100%; height: 100% }
#board.aiming { touch-action: none }

/* On a phone the button takes a row of its own. */
@media (max-width: 600px) {
  #board { --room: 216px }
}

/* On one that's held sideways, stage.css gives the picture a column of the right width. */
@media (orientation: landscape) and (max-height: 480px) {
  #board { grid-area: 1 / 1 / -1; align-self: start; width: 100%; scroll-margin-bottom: 0 }
}
