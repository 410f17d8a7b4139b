/* The panes. Their parts are drawn by several files, so these rules aren't scoped to one. */
.panes { display: grid; grid-template-columns: minmax(0, 1fr); align-content: start }

.pane-heading { display: flex; align-items: center; gap: 0.6rem }
.pane-heading h2 { white-space: nowrap }
.film-pane .pane-heading { margin-top: 0.4rem }
.zoom-buttons { margin-inline-start: auto }
.zoom-buttons > * { position: static }
.pane-heading .range { font-size: 0.82rem }

/* The margin makes room for the lanes' labels. */
.ticks, .surface { margin-left: 2.3rem }

.clock-pane .ticks { margin-top: 0.25rem }
.ticks { position: relative; height: 1.2rem; overflow: hidden; color: var(--muted-foreground); font-size: 0.72rem }
.ticks span { position: absolute; height: 100%; padding-inline: 0.25rem; border-left: 1px solid var(--input) }

.surface { position: relative; cursor: crosshair; touch-action: pan-y; user-select: none }
.surface.zoomed:active { cursor: grabbing }
.surface > * { pointer-events: none }

.lane { position: relative }
.lane svg { display: block; width: 100%; height: 100%; overflow: hidden }
.lane path, .lane line { vector-effect: non-scaling-stroke }
.lane .toned { fill: var(--tone) }
.guide { stroke: var(--border) }

.guide-label {
  position: absolute;
  right: calc(100% + 0.35rem);
  max-width: 2.6rem;
  overflow: hidden;
  color: var(--muted-foreground);
  font-size: 0.68rem;
  line-height: 1.15;
  text-overflow: ellipsis;
  white-space: nowrap;
  translate: 0 -50%;
}

.caption { position: relative; display: flex; flex-wrap: wrap; gap: 0 0.9rem; padding-block: 0.4rem 0.1rem; color: var(--muted-foreground); font-size: 0.75rem }
.caption b { color: var(--foreground); font-weight: 600 }
.dash-key::before { content: ""; display: inline-block; width: 0.9em; margin-inline-end: 0.4em; border-top: 2px solid var(--foreground); vertical-align: middle }

.lane.bands { position: absolute; inset: 0; opacity: 0.16 }

/* Stripes of the panel's color, over whichever cause the freeze has. */
.strip { position: relative }
.lane.refilling { position: absolute; inset: 0; mask: repeating-linear-gradient(135deg, #000 0 2.5px, transparent 2.5px 6px) }
.refilling path { fill: var(--panel) }
.is-refilling { --tone: repeating-linear-gradient(135deg, var(--muted-foreground) 0 1.5px, transparent 1.5px 3px) }

.lane.speed { height: 6.25rem; border-bottom: 1px solid var(--border) }
.bars { fill: light-dark(#b9c4cc, #48545e) }
.bars.failed { fill: var(--outage) }
.needed { stroke: var(--foreground); stroke-width: 2 }

.lane.reserve { height: 8rem }
.area { fill: color-mix(in srgb, var(--waiting) 40%, transparent); stroke: light-dark(#2379c4, #74bdf7); stroke-width: 1.25; stroke-linejoin: round }
.amount { stroke: var(--foreground); stroke-width: 1.25 }
.amount.to-start { stroke-dasharray: 1.5 3 }
.amount.to-refill { stroke-dasharray: 7 4 }
.dash-key.to-start::before { width: 1.4em; border-top-style: dotted }
.dash-key.to-refill::before { width: 1.4em; border-top-style: dashed }

.lane.screen { height: 0.9rem; background: var(--muted) }
.lane .playing { fill: var(--watched) }
.lane .paused { fill: var(--paused) }

.lane.ribbon { height: 5rem; margin-left: 2.3rem }
.ribbon .playing { opacity: 0.2 }
.ribbon .threads { fill: none; stroke: var(--watched); opacity: 0.35 }
.ribbon .toned { stroke: var(--tone); stroke-width: 0.75 }

.pieces .guide { stroke-dasharray: 2 3 }

.legend { display: flex; flex-wrap: wrap; justify-content: space-between; gap: 0.2rem 1.5rem; margin-top: 0.3rem; color: var(--muted-foreground); font-size: 0.75rem }
.legend span { margin-inline-end: 0.9rem; white-space: nowrap }
.is-paused { --tone: var(--paused) }

.flags { position: relative; height: 2.25rem; margin-left: 2.3rem }

.flags button {
  position: absolute;
  bottom: 0;
  min-width: 1.25rem;
  height: 1.25rem;
  min-height: 0;
  padding: 0 0.2rem;
  border: 0;
  border-radius: 1rem;
  background: var(--tone);
  color: var(--on-tone);
  font-size: 0.7rem;
  font-weight: 700;
  translate: -50%;
}

.flags small { position: absolute; bottom: calc(100% + 0.2rem); left: 50%; color: var(--foreground); font-size: 0.66rem; line-height: 1; translate: -50% }
.flags [aria-pressed="true"] { box-shadow: 0 0 0 2px var(--panel), 0 0 0 3.5px var(--foreground) }

.lane.cursor { position: absolute; inset: 0 }
.cursor-line { fill: none; stroke: var(--foreground); stroke-width: 1.25 }
.lane .in-reserve { fill: var(--waiting); opacity: 0.3 }

@media (width < 30rem) {
  .panel.panes { padding-inline: 0.6rem }
  .pane-heading h2 { font-size: 0.95rem }
  .pane-heading .range { font-size: 0.7rem }
  .caption { gap: 0 0.5rem; font-size: 0.68rem }
}
