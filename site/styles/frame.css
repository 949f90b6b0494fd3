html, body { background: var(--paper); color: var(--ink); font-variant-numeric: tabular-nums }

.app { max-width: 120rem; margin-inline: auto; padding: 0 1rem 3rem; outline: none }

.app main {
  display: grid;
  grid-template: "balance side" auto "board side" auto "reports side" 1fr / minmax(0, 1fr) 19.5rem;
  gap: 0.75rem;
}

.app > .alert { margin-bottom: 0.75rem }

.panel { background: var(--sheet); border: 1px solid var(--rule); border-radius: 12px }

.top-bar { display: flex; align-items: center; gap: 0.25rem; min-height: 3.5rem }

.top-bar h1 {
  display: flex;
  align-items: center;
  gap: 0.6rem;
  margin: 0 auto 0 0;
  font: 700 1.3rem/1.1 Charter, "Bitstream Charter", Georgia, serif;

  svg { flex: none; width: 2rem; height: 2rem; padding: 0.35rem; border-radius: 9px; background: #1d5c96; color: white }
}

.day-bar {
  display: flex;
  flex-wrap: wrap;
  align-items: center;
  gap: 0.25rem;
  margin-bottom: 0.5rem;

  [role=tablist] { flex: 1 1 auto; min-width: 0; max-width: 100%; overflow-x: auto }
  [role=tab] { position: relative; flex: none; gap: 0.4rem }
}

.app > .shown-day { margin: 0; padding: 0 }

.balance {
  grid-area: balance;
  display: flex;
  margin: 0;
  padding: 0.5rem 0;

  div { position: relative; flex: 1; text-align: center }
  dt { color: var(--muted-foreground); font-size: 0.75rem }
  dd { margin: 0; font-size: 1.15rem; font-weight: 650; line-height: 1.3 }
  div::before { position: absolute; inset: 50% auto auto 0; translate: -50% -50%; color: var(--muted-foreground); font-size: 1.25rem }
  .plus::before { content: "+" }
  .equals::before { content: "=" }
}

@media (max-width: 72rem) {
  .app main { grid-template: "balance" "board" "side" "reports" / minmax(0, 1fr) }

  /* At the foot of a narrow window, Stet's own notice about a field would cover the toasts. */
  #notices { inset-block: 0.5rem auto }
}

@media (max-width: 40rem) {
  .app { padding-inline: 0.5rem }
  .top-bar h1 { font-size: 1rem }

  .balance {
    flex-wrap: wrap;
    row-gap: 0.4rem;
    padding-left: 1rem;

    div { flex-basis: 30% }
    div:nth-child(-n + 2) { flex-basis: 45% }
    dd { font-size: 0.9rem }
  }
}
