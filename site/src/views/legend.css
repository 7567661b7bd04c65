footer, ul { display: flex; flex-wrap: wrap; justify-content: space-between; gap: 0.3rem 0.9rem }
ul, li { margin: 0; padding: 0; list-style: none }
