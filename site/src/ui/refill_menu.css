.refill { display: flex; flex-wrap: wrap; align-items: center; gap: 2px 14px }
.refill :global(select) { width: auto }
.refill p { flex: 1 1 19rem; margin: 0; color: var(--muted-foreground); font-size: 0.875rem }

@media (max-width: 600px), (orientation: landscape) and (max-height: 480px) {
  .refill :global(select) { min-height: 44px }
}
