h2 { color: var(--muted-foreground); font-weight: 400 }
#showing { color: var(--foreground); font-weight: 600 }
.toolbar { display: flex; flex-wrap: wrap; gap: 0.3rem }

.frame { display: grid; grid-template-columns: var(--names-width) minmax(0, 1fr); align-items: center }
.names { padding-inline-end: 0.5rem; color: var(--muted-foreground); font-size: 0.78rem }
.names small { display: block; margin-top: 0.3rem; font-size: 0.68rem; line-height: 1.25 }
.names > div { align-content: center }

.rows {
  position: relative;
  overflow: clip;
  border-radius: 6px 6px 0 0;
  cursor: grab;
  touch-action: pan-y;
  user-select: none;
}

.rows .bars-row { cursor: crosshair }

/* A row and its name share a class, so that they stay level. */
.tape-row, .bars-row, .lane-row { position: relative }
.tape-row { height: 50px }
.bars-row { height: 132px }
.lane-row { height: 24px }
.lane-row.last-finding { margin-bottom: 8px }
.names .lane-row { overflow: clip; text-overflow: ellipsis; white-space: nowrap }

.selected {
  box-sizing: border-box;
  min-width: 4px;
  border: 2px solid var(--foreground);
  border-radius: 4px;
  box-shadow: 0 0 0 100vmax color-mix(in srgb, var(--card) 30%, transparent);
  pointer-events: none;
}

#hairline { position: absolute; inset-block: 0; width: 1px; background: var(--foreground); pointer-events: none }
