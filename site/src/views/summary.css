.summary { display: flex; flex-wrap: wrap; align-items: center; gap: 1rem 2rem }
.summary > div { display: grid; flex: 1 1 28rem; gap: 0.25rem; overflow-wrap: anywhere }
.title { display: flex; flex-wrap: wrap; align-items: center; gap: 0.2rem 0.75rem }
h1 { font-size: 1.9rem; line-height: 1.15 }
.badge { border: 1px solid var(--border); background: var(--panel); color: var(--muted-foreground) }
.verdict { font-size: 1.08rem; font-weight: 550 }
.alert { border: 1px solid var(--quality); font-weight: 600 }
.continued, .amounts, .note { font-size: 0.88rem }

.figures { display: flex; flex-wrap: wrap; gap: 0.75rem 0 }
.figures > div { padding-inline: 0.85rem 1rem; border-inline-start: 1px solid var(--border) }
dt, dd { color: var(--muted-foreground); font-size: 0.8rem; white-space: nowrap }
dt + dd { color: var(--foreground); font-size: 1.4rem; font-weight: 650; line-height: 1.3 }
.none dt + dd { color: var(--muted-foreground); font-weight: 400 }

@media (width < 40rem) {
  h1 { font-size: 1.55rem }
  .figures { display: grid; grid-template-columns: repeat(3, auto); width: 100% }
  .figures > div { padding-inline: 0.5rem 0 }
  dt + dd { font-size: 1.15rem }
}
