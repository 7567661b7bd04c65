.services { gap: 0.5rem }
.services :global(:is(th, td)) { background: var(--card) }

.chooser { display: flex; align-items: center; gap: 0.75rem }
.chooser button { flex: none }
.chooser label { font-weight: 600; overflow-wrap: anywhere }

.own-target { width: 4.75rem; margin-inline-end: 2px; text-align: end }

/* If a name could wrap again as the figures change, the ruler would move during a drag. */
@media (min-width: 641px) {
  .chooser { width: max(10.5rem, 17vw) }
}

/* Beside the summary, the usual padding would push the last column out of sight. */
@media (min-width: 1051px) {
  .services :global(:is(th, td):not(:first-child, :last-child)) { padding-inline: 0.75rem clamp(0px, 4vw - 42px, 12px) }
}
