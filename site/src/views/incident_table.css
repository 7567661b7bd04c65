.incidents { --background: var(--card); order: 4 }
.charged { color: var(--down); font-weight: 600 }
.excused { color: var(--maintenance) }
.link { color: inherit; font: inherit; text-decoration: underline; text-underline-offset: 3px }
