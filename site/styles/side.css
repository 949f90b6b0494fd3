.app aside {
  grid-area: side;
  display: grid;
  grid-template-columns: minmax(0, 1fr);
  align-self: start;
  gap: 0.75rem;
  overflow-wrap: anywhere;

  .panel { padding: 0.85rem }
  h2 { display: flex; align-items: center; gap: 0.5rem; margin: 0; font-size: 0.95rem }
}

@media screen and (min-width: 68.01rem) {
  .app aside { position: sticky; top: 0.75rem; max-height: calc(100dvh - 1.5rem); overflow-y: auto }
}

.problems {
  h2 { color: var(--alarm) }
  &.all-clear { border-color: var(--good); background: color-mix(in srgb, var(--good) 8%, var(--sheet)) }
  &.all-clear h2 { color: var(--good) }
  > p { margin: 0.35rem 0 0 }
  ol { margin: 0; padding: 0; list-style: none; outline: none }
  li { margin-top: 0.6rem; padding-top: 0.6rem; border-top: 1px solid var(--rule) }
}

.problem {
  display: grid;
  grid-template-columns: 2.9rem 1fr;
  align-items: baseline;
  gap: 0;
  width: 100%;
  font-size: 0.82rem;
  text-align: left;

  time { color: var(--alarm); font-weight: 650 }
  span { grid-column: 2; color: var(--muted-foreground) }
  &:hover strong { text-decoration: underline }
}
