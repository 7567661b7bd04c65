.app { max-width: 1680px; margin-inline: auto; padding: 0.9rem clamp(0.5rem, 2vw, 1.5rem) 2rem }

.masthead { display: flex; flex-wrap: wrap; align-items: center; gap: 0.6rem; margin-bottom: 0.9rem }
.masthead hgroup { flex: 1 1 15rem; margin: 0 }
h1 { margin: 0; font-size: 1.25rem; letter-spacing: -0.02em }

.logo {
  display: grid;
  place-items: center;
  width: 2.6rem;
  height: 2.6rem;
  border-radius: 10px;
  background: var(--tape);
  color: var(--tape-ink);
  font-size: 1.3rem;
}

main { display: grid; grid-template-columns: minmax(0, 1fr) 21.5rem; align-items: start; gap: 0.9rem }
.column { display: grid; grid-template-columns: minmax(0, 1fr); gap: 0.9rem }

/* In one column, each panel's own `order` says where it goes. */
@media (max-width: 1050px) {
  main { grid-template-columns: minmax(0, 1fr) }
  .column { display: contents }
}
