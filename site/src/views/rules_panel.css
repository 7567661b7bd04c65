.rules { order: 3; gap: 0.55rem }

label { gap: 0.2rem; font-size: 0.85rem; font-weight: 400 }
input, select { width: 100%; min-width: 0 }
#own-target { overflow-wrap: anywhere }
.alert { font-size: 0.8rem }
