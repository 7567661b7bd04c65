.budget { order: 2 }
#outcome { font-size: 0.875rem }

.plot, .axis { position: relative; margin-left: var(--names-width) }
.plot { height: 160px; margin-top: 0.4rem }

.axis {
  height: 26px;
  margin-top: 0.3rem;
  overflow: clip;
  border-bottom: 1px solid;
  color: var(--muted-foreground);
  font-size: 0.72rem;
}

.shading { position: absolute; inset: 0; z-index: 1; overflow: clip; opacity: 0.3 }

svg { position: absolute; width: 100%; height: 100%; overflow: visible }
svg * { vector-effect: non-scaling-stroke }
.area { fill: var(--tape); fill-opacity: 0.3 }
.overdraft { fill: color-mix(in srgb, var(--down) 22%, var(--card)) }
.zero { stroke: var(--muted-foreground) }
.pace { stroke: var(--muted-foreground); stroke-dasharray: 4 5 }
.balance { fill: none; stroke: var(--foreground); stroke-width: 2.25; stroke-linejoin: round }

.level, .closing { position: absolute; font-size: 0.75rem; white-space: nowrap }
.level { right: calc(100% + 0.5rem); color: var(--muted-foreground); translate: 0 -50% }

.closing {
  z-index: 2;
  right: 0;
  padding: 0 0.45rem;
  border-radius: 0 0 5px 5px;
  background: var(--foreground);
  color: var(--card);
  font-weight: 600;
}

.overspent .closing { background: var(--down) }
