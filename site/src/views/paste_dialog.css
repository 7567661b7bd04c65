.paste { width: min(44rem, 100vw - 1rem); max-width: none }
.note { margin: 0.2rem 0 0 }

footer { display: flex; flex-wrap: wrap; gap: 0.5rem; margin-top: 1.1rem }
.close { margin-inline-start: auto }
