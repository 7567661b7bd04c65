.tape {
  position: absolute;
  inset: 0;
  background: linear-gradient(#fff4, transparent 45%), var(--tape);
  color: var(--tape-ink);
  font-size: 0.72rem;
  white-space: nowrap;
}

.heading { --inset: 0 28px; overflow: clip; box-shadow: -1px 0 0 var(--tape-ink); font-weight: 700 }
.heading span { padding-left: 5px; line-height: 22px }

.tick { position: absolute; bottom: 0; height: 8px; margin-left: -1px; border-left: 1px solid }
.tick.fine { height: 6px; opacity: 0.55 }
.tick.labeled { height: 22px }
.tick span { position: absolute; top: -4px; left: 4px }
