dl, dd { margin: 0 }

#subject { font-size: 0.875rem; font-weight: 600; overflow-wrap: anywhere }

.figures { display: grid; grid-template-columns: 1fr; gap: 0.8rem }

/* Each part keeps room for its longest text, or a period that's taken mid-click would move the button. */
.figures > div { display: block; min-height: 4.5rem }
.figures > #availability { min-height: 7.5rem }

.figures dt { color: var(--muted-foreground); font-size: 0.8rem; font-weight: 500 }
.figures strong { font-size: 1.3rem; font-weight: 650; letter-spacing: -0.01em }
.unconfirmed { color: var(--foreground) }
.over { color: var(--down) }

.headline { display: flex; flex-wrap: wrap; align-items: center; justify-content: space-between }
.headline strong { font-size: 2.2rem; line-height: 1.15; letter-spacing: -0.03em }

#breakdown { display: block; padding-top: 0.6rem; border-top: 1px solid var(--border); font-size: 0.875rem }
#breakdown > div { display: flex; justify-content: space-between; padding-block: 0.12rem }
#breakdown dt { color: inherit }
#breakdown .total { margin-top: 0.3rem; border-top: 3px double var(--border); font-weight: 600 }

#explanation { margin: 0; font-size: 0.8rem }
