.overview {
  position: relative;
  height: 14px;
  overflow: clip;
  border-radius: 4px;
  background: var(--muted);
  cursor: ew-resize;
  touch-action: pan-y;
}

.lens {
  min-width: 7px;
  border-radius: 4px;
  background: color-mix(in srgb, var(--tape) 35%, transparent);
  box-shadow: inset 0 0 0 1.5px var(--primary-text);
}
