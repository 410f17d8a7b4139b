.log-editor { width: min(68rem, 100vw - 1.5rem); max-width: none }
.sides { display: grid; grid-template-columns: minmax(0, 1fr) 19rem; gap: 1.25rem; margin-top: 0.75rem; --code-max-height: 52dvh }
.problems { margin: 0; padding: 0; color: var(--outage); font-size: 0.9rem; list-style: none; overflow-wrap: anywhere }

aside { font-size: 0.85rem }
dt { margin-top: 0.55rem }
code { padding: 0; background: none; font-weight: 600 }
dd { color: var(--muted-foreground) }

@media (width < 50rem) {
  .sides { grid-template-columns: minmax(0, 1fr) }
}
