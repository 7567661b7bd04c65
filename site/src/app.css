.app { max-width: 1680px; margin-inline: auto; padding: 0.9rem clamp(0.5rem, 2vw, 1.5rem) 2rem }

main { display: grid; grid-template-columns: minmax(0, 1fr) 21.5rem; align-items: start; gap: 0.9rem }
.column { display: grid; grid-template-columns: minmax(0, 1fr); gap: 0.9rem }

/* In one column, each panel's own `order` says where it goes. */
@media (max-width: 1050px) {
  main { grid-template-columns: minmax(0, 1fr) }
  .column { display: contents }
}
