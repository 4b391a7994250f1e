footer { display: flex; flex-wrap: wrap; align-items: center; gap: 4px 28px; min-height: 32px }
p { margin: 0; color: var(--muted-foreground) }
strong { color: var(--truth); font-weight: 600 }
footer button { flex: none; margin-inline-end: -14px }
footer button + p { flex: 1 1 9rem }
.level { display: flex; flex: 1 1 14rem; align-items: center; gap: 14px; white-space: nowrap }
.level input { flex: 1 }

@media (max-width: 600px) {
  footer { min-height: 48px }
  footer button { min-height: 44px }
  footer button + p { font-size: 0.85rem; line-height: 16px }
}

@media (orientation: landscape) and (max-height: 480px) {
  footer button { min-height: 44px }
  footer p { font-size: 0.85rem }
  footer button + p { flex-basis: 100% }
}
