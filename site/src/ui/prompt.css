header { display: flex; align-items: center; justify-content: space-between; gap: 16px; min-height: 58px }
h2 { margin: 0; font-size: 1.6rem; font-weight: 400; line-height: 1.2 }
p { margin: 0; color: var(--muted-foreground) }
header button { flex: none; min-width: 11.5rem; min-height: 44px; font-weight: 600 }

.alert { display: flex; flex-wrap: wrap; align-items: center; gap: 8px 16px }
.alert p { flex: 1 1 16rem; color: inherit }

/* On a phone the button goes under the picture, in reach of a thumb. */
@media (max-width: 600px) {
  header { display: contents }
  h2 { font-size: 1.3rem }
  .prompt { min-height: 4.4rem; align-content: end }
  header button,
  .alert { order: 1 }
}

/* On one that's held sideways, it goes under the words, beside the picture. */
@media (orientation: landscape) and (max-height: 480px) {
  header { display: contents }
  h2 { font-size: 1.2rem }
  .prompt { min-height: 4.4rem; align-content: start }
  header button { order: 0; min-width: 0 }
  .alert { order: 0 }
}
