/* The title changes during a drag, and would move the ruler if it could wrap. */
h2 {
  flex: 1 1 16rem;
  overflow: hidden;
  color: var(--muted-foreground);
  font-weight: 400;
  text-overflow: ellipsis;
  white-space: nowrap;
}

#showing { color: var(--foreground); font-weight: 600 }
.toolbar { display: flex; flex-wrap: wrap; gap: 0.3rem }

.frame { display: grid; grid-template-columns: var(--names-width) minmax(0, 1fr); align-items: center }
.names { padding-inline-end: 0.5rem; color: var(--muted-foreground); font-size: 0.78rem }
.names small { display: block; margin-top: 0.3rem; font-size: 0.68rem; line-height: 1.25 }
.names > div { align-content: center }

.rows {
  position: relative;
  overflow: clip;
  border-radius: 6px 6px 0 0;
  cursor: grab;
  touch-action: pan-y;
  user-select: none;
}

.rows .bars-row { cursor: crosshair }

/* A row and its name share a class, so that they stay level. */
.tape-row, .bars-row, .lane-row { position: relative }
.tape-row { height: 50px }
.bars-row { height: 132px }
.lane-row { height: 24px }
.lane-row.last-finding { margin-bottom: 8px }
.names .lane-row { overflow: clip; text-overflow: ellipsis; white-space: nowrap }

.selected {
  box-sizing: border-box;
  min-width: 4px;
  border: 2px solid var(--foreground);
  border-radius: 4px;
  box-shadow: 0 0 0 100vmax color-mix(in srgb, var(--card) 30%, transparent);
  pointer-events: none;
}

#hairline { position: absolute; inset-block: 0; width: 1px; background: var(--foreground); pointer-events: none }

@media (max-width: 560px) {
  .names { padding-inline-end: 0.2rem; font-size: 0.7rem }
  .toolbar { flex: 1 0 100%; justify-content: space-between; gap: 0 }
  .toolbar button:not(.icon) { padding-inline: 0.35rem; font-size: 0.75rem }
}
