.progress { display: flex; flex-wrap: wrap; align-items: center; gap: 4px 16px; white-space: nowrap }
.progress span { color: var(--truth); font-weight: 600 }
.progress button { margin-block: -6px }

.drill { background: var(--panel) }
h2 { margin: 0; font-size: 1.6rem; font-weight: 400 }
p { margin: 4px 0 16px }
#averages { color: var(--truth) }

/* The summary's five columns have to fit a phone. */
.drill :global(:is(th, td)) { padding-inline: 6px; background: var(--panel); text-align: end }
.drill :global(td.liquid) { white-space: normal }

@media (max-width: 600px) {
  .progress { flex: 1; justify-content: space-between }
  .progress button { margin-block: 0 }
  .summary { padding-inline: 12px }
  .summary :global(:is(th, td)) { padding-inline: 3px; font-size: 0.85rem }
  button,
  select { min-height: 44px }
}
