.source { display: grid; grid-template-columns: minmax(0, 1fr); gap: 0.3rem; margin-top: 1rem }
.source { --code-min-height: 6rem; --code-max-height: 13rem }

header { display: flex; flex-wrap: wrap; align-items: baseline; gap: 0 0.7rem }
h3, p { margin: 0 }
h3 { font-size: 0.95rem }
.found { flex: 1 }

.alert { display: flex; align-items: center; justify-content: space-between }
.problems { margin: 0; padding: 0; color: var(--down); font-size: 0.8rem; list-style: none }
