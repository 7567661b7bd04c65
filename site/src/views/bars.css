.bar { container-type: inline-size }

.parts {
  position: absolute;
  inset: 24px min(6%, 4px) 6px;
  display: flex;
  flex-direction: column;
  overflow: clip;
  border-radius: min(12cqw, 5px);
}

.parts > div { min-height: 3px; background: var(--paint) }

.share { display: none; color: var(--muted-foreground); font-size: 0.72rem; line-height: 26px; text-align: center }
.share.missed { color: var(--down); font-weight: 700 }

@container (min-width: 52px) {
  .share { display: block }
}
