.help { width: min(36rem, 100vw - 1rem); max-width: none }

header { display: flex; align-items: center; justify-content: space-between }
h2 { margin: 0 }
ul { padding: 0; list-style: none }
.examples { margin-bottom: 1rem }
