.app aside {
  grid-area: side;
  display: grid;
  grid-template-columns: minmax(0, 1fr);
  grid-auto-rows: max-content;
  align-self: start;
  gap: 0.75rem;
  overflow-wrap: anywhere;

  .panel { padding: 0.85rem }
  h2 { display: flex; align-items: center; gap: 0.5rem; margin: 0; font-size: 0.95rem }
}

@media screen and (min-width: 72.01rem) {
  .app aside { position: sticky; top: 0.75rem; max-height: calc(100dvh - 1.5rem); overflow-y: auto }

  /* These two are as tall as each other, so that selecting a job doesn't move the problems. */
  .editor, .tips { min-height: 18.25rem }
  .has-days > :is(.editor, .tips) { min-height: 22rem }
}

.problems {
  h2 { color: var(--alarm) }
  &.all-clear { border-color: var(--good); background: color-mix(in srgb, var(--good) 8%, var(--sheet)) }
  &.all-clear h2 { color: var(--good) }
  > p { margin: 0.35rem 0 0 }
  ol { margin: 0; padding: 0; list-style: none; outline: none }
  li > .small { flex: none }
  li { display: flex; align-items: start; gap: 0.4rem; margin-top: 0.6rem; padding-top: 0.6rem; border-top: 1px solid var(--rule) }
}

.problem {
  display: grid;
  grid-template-columns: 2.9rem 1fr;
  align-items: baseline;
  flex: 1;
  gap: 0;
  min-width: 0;
  font-size: 0.82rem;
  text-align: left;

  time { color: var(--alarm); font-weight: 650 }
  span { grid-column: 2; color: var(--muted-foreground) }
  &:hover strong { text-decoration: underline }
}

.editor {
  header { display: flex; align-items: center; margin: -0.25rem -0.25rem 0.35rem 0 }
  header h2 { flex: 1 }
  .alert { margin: 0.6rem 0 0 }
}

.fields {
  display: grid;
  grid-template-columns: repeat(2, minmax(0, 1fr));
  gap: 0.5rem 0.6rem;
  min-width: 0;
  margin: 0;
  padding: 0;
  border: 0;

  label { row-gap: 0.15rem; font-size: 0.75rem }
  input:not([type=checkbox]), select { width: 100%; min-width: 0 }
  output { font-size: var(--font-size); line-height: 2.25rem }
  .milking { display: grid; align-content: end; margin: 0; font-size: 0.75rem; line-height: 1.35 }
  .whole-line { grid-column: 1 / -1 }
  .check { font-size: 0.82rem }
}

.tips {
  ul { margin: 0; padding: 0; color: var(--muted-foreground); font-size: 0.82rem }
  li { display: flex; gap: 0.6rem; margin-top: 0.75rem }
  svg { flex: none; margin-top: 0.15rem; color: var(--primary-text) }
}

/* With no room beside the board, the editor rises from the bottom of the window. */
@media screen and (max-width: 72rem) {
  .tips { order: 1 }
  .app:has(.editor) { padding-bottom: 42dvh }

  .editor {
    position: fixed;
    z-index: 10;
    inset: auto 0 0 auto;
    width: min(100%, 26rem);
    max-height: 40dvh;
    overflow-y: auto;
    border-radius: 14px 14px 0 0;
    box-shadow: 0 -4px 24px rgb(0 0 0 / 22%);
  }

  .app:has(.dragging) .editor { visibility: hidden }
}
