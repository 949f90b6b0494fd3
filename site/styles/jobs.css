.kind-pasteurizing { --milk: #ffe2c2 }
.kind-bottling { --milk: #fdfdfb }
.kind-wash { --milk: #bfe7f5 }

.block, .beside { display: flex; align-items: center; overflow: hidden }

.block {
  position: absolute;
  justify-content: center;
  min-width: 8px;
  min-height: 0;
  padding: 0;
  border: 1px solid color-mix(in srgb, var(--milk) 60%, black);
  border-radius: 6px;
  background: var(--milk);
  box-shadow: 0 1px 2px rgb(0 0 0 / 15%);
  color: #1b2630;
  cursor: grab;
  touch-action: none;

  > svg { flex: none; width: 0.95rem }
  &.from-yesterday { border-left-style: dashed; border-start-start-radius: 0; border-end-start-radius: 0 }
  &.into-tomorrow { border-right-style: dashed; border-start-end-radius: 0; border-end-end-radius: 0 }
  &.locked, &.locked .grip { cursor: not-allowed }
  &.troubled { border-color: var(--alarm); box-shadow: 0 0 0 1.5px var(--alarm) }
  &[aria-pressed=true], &:focus-visible { z-index: 2; outline: 2px solid var(--primary-text); outline-offset: 1px }
  .caption { width: 100% }
  .mix-bar { position: absolute; inset: auto 0 0; height: 4px }
  &.kind-bottling .caption { padding-bottom: 3px }
}

.beside {
  pointer-events: none;

  .caption { padding-left: 3px }

  /* Its row has room for three lines, so a name can take two if the job has one tank. */
  &:not(.piled) { overflow: clip visible }
  &:not(.piled) .caption:not(.has-two-tanks) b {
    flex-wrap: wrap;

    .ending:only-child { max-height: 24px; white-space: normal }
  }
}

.caption {
  display: grid;
  min-width: 0;
  padding-left: 4px;
  font-size: 11px;
  line-height: 12px;
  text-align: left;

  b, small, small > span { display: flex; min-width: 0 }
  :has(> .spaced), small { column-gap: 0.28em }
  .stem, .ending { overflow: hidden; text-overflow: ellipsis; white-space: nowrap }
  .ending { flex: none; max-width: 100% }
  small { flex-wrap: wrap; color: inherit; font-size: 9.5px; letter-spacing: -0.02em; opacity: 0.8 }
}

.piled .caption small, .piled .mix-bar { display: none }

.mix-bar { display: flex }
.mix-bar span { background: var(--milk) }

.faded { opacity: 0.2 }

.pipe, .in-use, .alarm, .flag { pointer-events: none }
.pipe { background: linear-gradient(var(--primary-text) 60%, transparent 0) center / 2px 6px repeat-y }
.in-use { border: 1.5px solid var(--primary-text); border-radius: 4px; background: color-mix(in srgb, var(--primary) 8%, transparent) }

.alarm {
  inset-block: 3px 14px;
  background: repeating-linear-gradient(135deg, color-mix(in srgb, var(--alarm) 55%, transparent) 0 2px, transparent 2px 5px);
}

.flag {
  position: absolute;
  inset-block: 3px 0;
  border-left: 2px solid var(--alarm);

  span {
    position: absolute;
    z-index: 1;
    padding: 0 5px;
    border-radius: 0 4px 4px 0;
    background: var(--alarm);
    color: var(--sheet);
    font-size: 11px;
    font-weight: 650;
    line-height: 17px;
    white-space: nowrap;
  }

  &.flipped span { right: 0; border-radius: 4px 0 0 4px }
}

.grip { position: absolute; inset: 0 0 0 auto; width: min(8px, 25%); cursor: ew-resize }
.block:hover .grip { background: rgb(0 0 0 / 14%) }

#tracks.dragging .block { cursor: grabbing }
#tracks.refused .block { cursor: not-allowed }

.drag-hint {
  position: absolute;
  z-index: 4;
  padding: 0.25rem 0.5rem;
  border-radius: 6px;
  background: var(--ink);
  color: var(--sheet);
  font-size: 0.75rem;
  white-space: nowrap;
  translate: -50% 0;
  pointer-events: none;

  .refused & { background: var(--alarm) }
}
