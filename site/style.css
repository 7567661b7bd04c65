@import "stet/look";

@palette { color: #b7791f; gray: warm; buttons: ink }

:root {
  --radius: 10px;
  --names-width: 5.6rem;
  --up: light-dark(#56b596, #2f8f73);
  --up-faint: light-dark(#d3ece2, #1c3d33);
  --down: light-dark(#d12f35, #ff6b66);
  --maintenance: light-dark(#4d6fdb, #7c9bff);
  --hatch: light-dark(#a39d92, #77716a);
  --unknown: repeating-linear-gradient(135deg, var(--hatch) 0 1.5px, var(--muted) 1.5px 5px);
  --tape: light-dark(#f9d65c, #e3bb3f);
  --tape-ink: #2e2508;
}

html, body { background: light-dark(#f5f2ea, #131210) }

/* Anything that stands for a state takes its paint from here. */
.is-up, .is-passing { --paint: var(--up) }
.is-down, .is-failing { --paint: var(--down) }
.is-maintenance { --paint: var(--maintenance) }
.is-unknown, .is-silent { --paint: var(--unknown) }

.swatch {
  display: inline-block;
  flex: none;
  width: 0.75em;
  height: 0.75em;
  margin-inline-end: 0.5em;
  border-radius: 3px;
  background: var(--paint);
}

.panel {
  display: grid;
  grid-template-columns: minmax(0, 1fr);
  gap: 0.85rem;
  padding: 1rem 1.15rem;
  border: 1px solid var(--border);
  border-radius: 14px;
  background: var(--card);
  font-variant-numeric: tabular-nums;
  print-color-adjust: exact;
}

.panel > header {
  display: flex;
  flex-wrap: wrap;
  align-items: center;
  justify-content: space-between;
  gap: 0.5rem 1rem;
}

.panel h2 { margin: 0; font-size: 1.05rem }
.panel p { margin: 0 }

.note { color: var(--muted-foreground); font-size: 0.8rem }

input:user-invalid { border-color: var(--down) }

#inspector {
  min-width: 18rem;
  padding: 0.6rem 0.75rem;
  border: 1px solid var(--border);
  border-radius: var(--radius);
  background: var(--popover);
  box-shadow: 0 8px 28px #0003;
  font-size: 0.8rem;
  pointer-events: none;
}

@media (max-width: 560px) {
  :root { --names-width: 4.5rem }
  .panel { padding-inline: 0.75rem }
}
