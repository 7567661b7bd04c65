.rules { order: 3; gap: 0.55rem }

label { display: grid; grid-template-columns: 1fr 6rem; align-items: center; font-size: 0.85rem; font-weight: 400 }
input, select { width: 100%; min-width: 0 }
.alert { font-size: 0.8rem }
