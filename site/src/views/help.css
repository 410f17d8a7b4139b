.help { width: min(34rem, 100vw - 1.5rem); max-width: none }
p, h3, .causes, footer { margin-top: 0.75rem }
.causes dt { color: var(--foreground); font-weight: 600 }
.causes dd { margin: 0 0 0.5rem 1.1em; color: var(--muted-foreground) }
h2:focus-visible { outline: none }
