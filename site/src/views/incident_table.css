.incidents { order: 4 }
.incidents :global(:is(th, td)) { background: var(--card) }
.charged { color: var(--down); font-weight: 600 }
.excused { color: var(--maintenance) }
.link { color: inherit; font: inherit; white-space: nowrap; text-decoration: underline; text-underline-offset: 3px }
