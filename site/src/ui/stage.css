.stage { display: grid; gap: 10px; align-content: start }

header { display: flex; align-items: center; justify-content: space-between; gap: 16px; min-height: 58px }
h2 { margin: 0; font-size: 1.6rem; font-weight: 400; line-height: 1.2 }
p { margin: 0; color: var(--muted-foreground) }
strong { color: var(--truth); font-weight: 600 }
header button { flex: none; min-width: 11.5rem; min-height: 44px; font-weight: 600 }

.alert { display: flex; flex-wrap: wrap; align-items: center; gap: 8px 16px }
.alert p { flex: 1 1 16rem; color: inherit }

/* It leaves room in the window for the words and the button, even if a verdict adds a line. */
#board {
  --room: 176px;
  position: relative;
  justify-self: center;
  width: min(100%, (100svh - var(--room)) * 4 / 3);
  scroll-margin-bottom: 32px;
  aspect-ratio: 4 / 3;
  overflow: hidden;
  border-radius: 14px;
  background: var(--panel);
  box-shadow: 0 12px 40px #0007;
  cursor: crosshair;
  user-select: none;
}

#board > :global(*) { position: absolute; inset: 0; width: 100%; height: 100% }
#board.aiming { touch-action: none }

.refill { display: flex; flex-wrap: wrap; align-items: center; gap: 2px 14px }
.refill :global(select) { width: auto }
.refill p { flex: 1 1 19rem; font-size: 0.875rem }

footer { display: flex; flex-wrap: wrap; align-items: center; gap: 4px 28px; min-height: 32px }
footer button { flex: none; margin-inline-end: -14px }
footer button + p { flex: 1 1 9rem }
.reflection { margin-top: -6px; color: var(--seemed); font-size: 0.875rem }
.level { display: flex; flex: 1 1 14rem; align-items: center; gap: 14px; white-space: nowrap }
.level input { flex: 1 }

/* On a phone the button goes under the picture, in reach of a thumb. */
@media (max-width: 600px) {
  #board { --room: 216px }
  header { display: contents }
  h2 { font-size: 1.3rem }
  .prompt { min-height: 4.4rem; align-content: end }
  header button,
  .alert { order: 1 }
  footer { min-height: 48px }
  footer button,
  .refill :global(select) { min-height: 44px }
  footer button + p { font-size: 0.85rem; line-height: 16px }
}

/* On a phone that's held sideways, the rest goes beside the picture, where a swipe can scroll. */
@media (orientation: landscape) and (max-height: 480px) {
  .stage { grid-template: repeat(6, auto) 1fr / min(60%, (100svh - 62px) * 4 / 3) minmax(0, 1fr); gap: 8px 16px }
  #board { grid-area: 1 / 1 / -1; align-self: start; width: 100%; scroll-margin-bottom: 0 }
  header { display: contents }
  h2 { font-size: 1.2rem }
  .prompt { min-height: 4.4rem; align-content: start }
  header button { order: 0; min-width: 0 }
  .alert { order: 0 }
  footer button,
  .refill :global(select) { min-height: 44px }
  footer p { font-size: 0.85rem }
  footer button + p { flex-basis: 100% }
}
