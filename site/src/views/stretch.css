.stretch { position: absolute; inset-block: var(--inset, 0) }
