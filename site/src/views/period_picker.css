header:has(#period) { flex-wrap: nowrap; gap: 0.15rem }
#period { flex: 1; min-height: 2lh; align-content: center }

.fields { display: grid; grid-template-columns: 1fr 1fr; gap: 0.5rem }
.fields > select, .fields > p { grid-column: 1 / -1; width: 100%; font-size: 0.875rem }
.fields > p { display: block; min-height: 1lh; margin-block: -0.3rem -0.7rem }

label { gap: 0.15rem; color: var(--muted-foreground); font-size: 0.75rem }
input { width: 100%; min-width: 0; padding-inline: 0.45rem; color: var(--foreground); font-size: 0.8rem }
