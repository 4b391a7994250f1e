.stage { display: grid; gap: 10px; align-content: start }
.reflection { margin: -6px 0 0; color: var(--seemed); font-size: 0.875rem }

/* On a phone that's held sideways, the rest goes beside the picture, where a swipe can scroll. */
@media (orientation: landscape) and (max-height: 480px) {
  /* The picture's height leaves 62px of the window: 45 for the masthead, and 17 to spare below. */
  .stage { grid-template: repeat(6, auto) 1fr / min(60%, (100svh - 62px) * 4 / 3) minmax(0, 1fr); gap: 8px 16px }
}
