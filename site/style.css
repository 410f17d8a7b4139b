@import "stet/look";
@import "./charts.css";

/* The build works out the page's colors from this one. */
@palette { color: #0b7a63; gray: neutral }

:root {
  --outage: light-dark(#d92d3f, #ff6470);
  --quality: light-dark(#e39400, #ffc53d);
  --jump: light-dark(#7a4fe0, #b197fc);
  --watched: light-dark(#17957a, #2fbf9b);
  --waiting: light-dark(#62b0f0, #74bdf7);
  --discarded: light-dark(#3b3f4a, #e4e1da);
  --paused: light-dark(#b4b8bd, #5d636b);
  --paper: light-dark(#f5f3ee, #0f1113);
  --panel: light-dark(#fff, #181b1e);
  --font-heading: "Iowan Old Style", "Palatino Linotype", Georgia, "Liberation Serif", serif;
}

/* Each of these classes sets the tone that a swatch, a bar or a shape is drawn in. */
.cause-outage { --tone: var(--outage); --on-tone: light-dark(#fff, #111) }
.cause-quality { --tone: var(--quality); --on-tone: #111 }
.cause-jump { --tone: var(--jump); --on-tone: light-dark(#fff, #111) }
.fate-watched { --tone: var(--watched) }
.fate-waiting { --tone: var(--waiting) }
.fate-discarded { --tone: var(--discarded) }

.keyed::before, .keyed-term dt::before {
  content: "";
  display: inline-block;
  width: 0.65em;
  height: 0.65em;
  margin-inline-end: 0.45em;
  border-radius: 2px;
  background: var(--tone);
}

body { background: var(--paper); font-variant-numeric: tabular-nums }
h1, h2, h3, p, dl, dd { margin: 0 }
h2 { font-size: 1.15rem }

.page { max-width: 100rem; min-height: 100dvh; margin-inline: auto; padding: 0 clamp(0.75rem, 2vw, 1.75rem) 2rem }
.page main { display: grid; grid-template-columns: minmax(0, 1fr); gap: 1rem }

.panel {
  min-width: 0;
  padding: 1rem;
  border: 1px solid var(--border);
  border-radius: 12px;
  background: var(--panel);
}

/* A wide panel with a narrow one beside it. */
.pair { display: grid; grid-template-columns: minmax(0, 1fr) 22rem; gap: 1rem }

@media (width < 1000px) {
  .pair { grid-template-columns: minmax(0, 1fr) }
}

.beside { display: grid; grid-template-columns: minmax(0, 1fr); grid-template-rows: auto 1fr; gap: 1rem }

@media (44rem <= width < 1000px) {
  .beside { grid-template-columns: repeat(2, minmax(0, 1fr)); grid-template-rows: auto }
}

.page.dropping { outline: 3px dashed var(--primary); outline-offset: -6px }
