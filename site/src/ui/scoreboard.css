ul { display: grid; gap: 6px; margin: 0; padding: 0; list-style: none; font-size: 0.875rem }
p { margin: 0; color: var(--muted-foreground); font-size: 0.75rem }

li {
  --tone: var(--muted-foreground);
  display: grid;
  grid-template-columns: 5.2rem 1fr 7.6rem 4.6rem;
  align-items: center;
  gap: 10px;
}

li[data-lean="too_little"] { --tone: var(--seemed) }
li[data-lean="about_right"] { --tone: var(--truth) }
li[data-lean="too_much"] { --tone: #ff8fa8 }

.name { display: flex; align-items: center; gap: 6px }
.reading { color: var(--tone); text-align: end; white-space: nowrap }

li button { padding-inline: 0 }

.track { position: relative; height: 16px; border-radius: 4px; background: #09191f }
.track::after { content: ""; position: absolute; inset: -3px calc(50% - 1px); background: var(--truth) }
.bar { position: absolute; inset-block: 2px; background: var(--tone); opacity: 0.7; transition: 0.4s }

.dot {
  position: absolute;
  top: 4px;
  width: 8px;
  height: 8px;
  border-radius: 50%;
  background: white;
  box-shadow: 0 0 0 1px #09191f;
  translate: -50%;
}

.dot:not(:last-child) { opacity: 0.6 }

.scale { margin-top: -8px; color: var(--tone); font-size: 0.7rem; white-space: nowrap }
.scale div { display: grid; grid-column: 2; grid-template-columns: 1fr auto 1fr; gap: 6px; margin-inline: -20px }
.scale span:last-child { text-align: end }

/* In a narrow panel, as on a phone, each track gets a line of its own. */
section { container-type: inline-size }

@container (max-width: 440px) {
  ul { gap: 10px }
  li { grid-template-columns: 1fr auto 4.6rem; gap: 4px 10px }
  li button { grid-area: 1 / 3 / 3; min-height: 44px }
  .track { grid-area: 2 / 1 / auto / 3 }
  .scale div { grid-column: 1 / 3; margin-inline: 0 }
}
