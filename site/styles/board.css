.board { --labels: 12.25rem; --least-width: 36rem; grid-area: board; overflow: hidden; isolation: isolate; print-color-adjust: exact }
.board-scroller { overflow-x: auto; scroll-padding-inline: calc(var(--labels) + 1rem) 8rem }

.board-grid {
  display: grid;
  grid-template-columns: var(--labels) minmax(var(--least-width), 1fr);
  min-width: min-content;
  user-select: none;
}

.corner, .row-labels { position: sticky; left: 0; z-index: 5; background: var(--sheet); border-right: 1px solid var(--rule) }
.corner { padding-left: 0.75rem; font-size: 0.75rem; line-height: 2rem; white-space: nowrap }

.axis {
  position: relative;
  font-size: 0.7rem;

  span, b { position: absolute; top: 50%; translate: -50% -50% }
  span { color: var(--muted-foreground) }
  b { padding: 0.1rem 0.35rem; border-radius: 5px; background: var(--ink); color: var(--sheet) }
  input { position: absolute; inset: 0; width: 100%; height: 100%; min-height: 0; margin: 0; opacity: 0; cursor: ew-resize }
  &:has(:focus-visible) b { outline: 2px solid var(--primary); outline-offset: 2px }
}

.lane { position: relative; border-top: 1px solid var(--rule) }
.machine-lane { background: color-mix(in srgb, var(--rule) 32%, transparent) }

.machine-label, .gauge {
  display: flex;
  align-items: center;
  gap: 0.6rem;
  height: 100%;
  padding: 0 0.25rem 0 0.75rem;

  strong { overflow: hidden; font-size: 0.82rem; font-weight: 650; text-overflow: ellipsis; white-space: nowrap }
}

.machine-label button { flex: none; margin-left: auto; color: var(--primary-text) }
.machine-label > svg { flex: none; width: 1.75rem; color: var(--muted-foreground) }

.vessel {
  display: flex;
  flex: none;
  flex-direction: column-reverse;
  width: 1.75rem;
  height: 60px;
  overflow: hidden;
  border: 1.5px solid var(--ink);
  border-radius: 14px 14px 3px 3px / 9px 9px 3px 3px;

  &.grade-pasteurized { height: 48px; border-radius: 4px 4px 14px 14px / 4px 4px 10px 10px }
  div { flex: none; background: var(--milk) }
}

.readings {
  display: grid;
  min-width: 0;
  font-size: 0.75rem;
  white-space: nowrap;

  small { color: var(--muted-foreground); font-size: inherit }
  .is-aging & small { color: var(--caution) }
  .is-too_old & small { color: var(--alarm); font-weight: 650 }
}

#tracks {
  position: relative;
  overflow: clip;
  background: linear-gradient(to left, color-mix(in srgb, var(--rule) 60%, transparent) 1px, transparent 1px) 0 0 / calc(100% / 12) 100%;
}

#cursor { position: absolute; inset-block: 0; border-left: 1px solid var(--ink); opacity: 0.55; scroll-margin-top: 2.5rem; pointer-events: none }

.during { position: absolute }

.tank-track {
  height: 100%;

  /* The dashed line along the top is the brim. */
  > svg { position: absolute; top: 6px; width: 100%; height: 56px; overflow: visible; border-top: 1px dashed var(--rule) }
  polygon { fill: var(--milk); transition: opacity 150ms }
  polyline { fill: none; stroke: var(--ink); stroke-width: 1.25; stroke-linejoin: round; vector-effect: non-scaling-stroke }
}

.stretch {
  bottom: 0;
  height: 14px;
  overflow: hidden;
  background: var(--condition);
  font-size: 10px;
  line-height: 14px;
  text-align: right;
  white-space: nowrap;

  &::after { content: "\a0" }
  &.is-too_old { color: var(--sheet); font-weight: 700 }
}

.legend {
  display: flex;
  flex-wrap: wrap;
  align-items: center;
  gap: 0.25rem 0.9rem;
  padding: 0.4rem 0.75rem;
  border-top: 1px solid var(--rule);
  color: var(--muted-foreground);
  font-size: 0.72rem;

  i { display: inline-block; width: 1rem; height: 0.6rem; margin-right: 0.3rem; border-radius: 2px; background: var(--condition) }
}

@media (max-width: 40rem) {
  .board { --labels: 7.75rem; --least-width: 44rem }
  .machine-label, .gauge { gap: 0; padding-inline: 0.4rem 0 }
  .machine-label > svg, .vessel, .readings .muted { display: none }
  .readings { font-size: 0.7rem }
}
