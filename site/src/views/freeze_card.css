.freeze-card, .verdict-body { display: grid; align-content: start; gap: 0.5rem; font-size: 0.88rem }
header { display: flex; align-items: center; gap: 0.1rem; margin-top: -0.25rem }
.cause { padding: 0.1rem 0.55rem; border-radius: 1rem; background: var(--tone); color: var(--on-tone); font-size: 0.78rem; font-weight: 650 }
.count { flex: 1; margin-inline-start: 0.5rem; font-size: 0.8rem }
h3 { font-size: 1.1rem }
.when { font-size: 0.8rem }
.explanation { line-height: 1.4 }

figure { margin: 0 }
figcaption { margin-top: 0.3rem; font-size: 0.72rem }
.race { display: grid; grid-template-columns: fit-content(6rem) 1fr auto; column-gap: 0.5rem; margin: 0; padding: 0; font-size: 0.78rem; line-height: 1.65 }
.race.in-parts { grid-template-columns: auto fit-content(6rem) 1fr auto; max-height: 20rem; overflow-y: auto }
.race li { display: grid; grid-column: 1 / -1; grid-template-columns: subgrid; margin: 0 }
.label { overflow: hidden; text-overflow: ellipsis; white-space: nowrap }
.result { text-align: end }

.track { position: relative }
i { position: absolute; min-width: 2px }
.frozen { inset-block: 0; border-left: 2px solid var(--tone); background: color-mix(in srgb, var(--tone) 18%, transparent) }
.run { inset-block: 26%; border-radius: 2px; background: var(--discarded) }
.runner-broken .run { background: var(--paused) }
.runner-too_late .run { border: 1px dashed var(--muted-foreground); background: none }
.runner-in_time .run { background: var(--watched) }
.runner-in_time .result { color: var(--primary-text); font-weight: 650 }

.advice { padding-top: 0.5rem; border-top: 1px solid var(--border); font-size: 0.8rem }
