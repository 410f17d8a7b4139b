.data-card { display: grid; align-content: start; gap: 0.8rem }
.data-bar { display: flex; height: 1.1rem; overflow: hidden; border-radius: 5px; background: var(--muted) }
.data-bar span { background: var(--tone) }

.sums { display: grid; gap: 0.3rem; font-size: 0.92rem }
.sums > div { display: flex; justify-content: space-between; gap: 1rem }
.sums dt { color: inherit; font: inherit }
.part { padding-inline-start: 1.25em; color: var(--muted-foreground); font-size: 0.82rem }
.total { padding-top: 0.4rem; border-top: 1px solid var(--border); font-weight: 650 }

.cost { font-size: 0.92rem }
.price { display: flex; flex-wrap: wrap; align-items: center; justify-content: space-between; color: var(--muted-foreground) }
.price input { width: 6rem; text-align: end }
