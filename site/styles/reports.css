.reports {
  grid-area: reports;
  position: relative;
  align-self: start;
  padding: 0.5rem 0.85rem 0.85rem;
  print-color-adjust: exact;

  [role=tabpanel] { margin: 0; padding-top: 0.5rem }
  .too-old { color: var(--alarm); font-weight: 650 }
}

.report-search { margin-bottom: 0.5rem }
.recall-note { margin: 0.25rem 0; font-size: 0.82rem }

@media (min-width: 44rem) {
  .report-search { position: absolute; inset: 0.4rem 0.85rem auto auto }
}

.parts {
  .mix-bar { width: 100%; height: 8px; margin: 0.3rem 0; overflow: hidden; border-radius: 4px }
  ul { display: flex; flex-wrap: wrap; gap: 0 0.9rem; margin: 0; padding: 0; font-size: 0.78rem; list-style: none }
  b { font-weight: 650; white-space: nowrap }
}

.swatch { display: inline-block; width: 0.6rem; height: 0.6rem; margin-right: 0.35rem; border-radius: 50%; background: var(--milk) }
