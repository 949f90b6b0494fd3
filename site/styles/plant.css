dialog.plant {
  width: min(44rem, 100%);
  max-width: calc(100vw - 1rem);
  padding-bottom: 0;
  scroll-padding-bottom: 5rem;

  form { display: grid; gap: 0.5rem; max-width: none }
  h2, p { margin: 0 }
  h3 { margin: 0.75rem 0 -0.4rem }

  footer {
    position: sticky;
    bottom: 0;
    align-items: center;
    padding-block: 0.75rem;
    border-top: 1px solid var(--rule);
    background: var(--popover);

    p { flex: 1 }
  }
}

.equipment {
  display: grid;
  grid-template-columns: repeat(4, minmax(0, 1fr)) 2.5rem;
  align-items: end;
  gap: 0.5rem;

  label { gap: 0.1rem; font-size: 0.75rem }
  &:not([role=group]) label { grid-column: span 2 }
  input { width: 100%; min-width: 0 }
  output { font-size: var(--font-size); line-height: 2rem }
  .remove { grid-column: -2; font-size: 0.75rem; line-height: 2rem }
  &:has([name=reading]) { grid-template-columns: minmax(0, 4fr) repeat(4, minmax(0, 3fr)) 2.5rem }
}

@media (max-width: 40rem) {
  dialog.plant footer { flex-wrap: wrap }
  dialog.plant footer p { flex-basis: 100% }

  .equipment[role=group] {
    grid-template-columns: repeat(3, minmax(0, 1fr)) 2.5rem;
    margin-bottom: 0.5rem;

    label:first-child { grid-column: 1 / 4 }
    label:nth-child(2) { grid-column: 1 }
    label:nth-child(5) { grid-column: 2 }
    .remove { grid-area: 1 / 4 }
  }
}
