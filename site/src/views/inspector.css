p { display: flex; justify-content: space-between; gap: 0.75rem }
.note { margin-bottom: 0.3rem }
p > span:first-child { overflow-wrap: anywhere }
