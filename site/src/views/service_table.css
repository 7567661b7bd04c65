.services { gap: 0.5rem }
.services :global(:is(th, td)) { background: var(--card) }

.chooser { display: flex; align-items: center; gap: 0.75rem }
.chooser button { flex: none }
.chooser label { font-weight: 600; overflow-wrap: anywhere }

/* If a name could wrap again as the figures change, the ruler would move during a drag. */
@media (min-width: 641px) {
  .chooser { width: 25vw }
}
