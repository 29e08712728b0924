@import "stet/look";

@palette { color: #b8432b; gray: warm }

:root {
  --font-heading: "Iowan Old Style", Charter, Georgia, "Liberation Serif", serif;
  --table: light-dark(#e6dac6, #1e1a17);
  --table-lit: light-dark(#f7f1e6, #38302b);
  --desk: light-dark(#f5f0e8, #171412);

  /* Paper stays light in dark mode, so what's drawn on it keeps one color. */
  --ink: #2d2622;
  --bleed: #ee8fa3;
  --safe: #2c7d57;
  --valley: #2f66c9;
  --mountain: #c94300;
}

/* A panel has the same color in every drawing. */
.panel { --panel-tint: color-mix(in srgb, var(--panel-color) 24%, #fffdf8) }
.panel-0 { --panel-color: #d0553a }
.panel-1 { --panel-color: #d99a1e }
.panel-2 { --panel-color: #2f948a }
.panel-3 { --panel-color: #5b7fd0 }
.panel-4 { --panel-color: #a565b5 }
.panel-5 { --panel-color: #7d9c35 }
.panel-6 { --panel-color: #cf5f8d }
.panel-7 { --panel-color: #8d7662 }

html, body { background: var(--desk); font-variant-numeric: tabular-nums }

.masthead, .workbench { max-width: 94rem; margin: 0 auto; padding: 1.25rem 1.5rem }

.masthead, .card-heading {
  display: flex;
  flex-wrap: wrap;
  align-items: center;
  justify-content: space-between;
  gap: 0.75rem;
}

.masthead h1 { font-size: 1.75rem }
[role="menuitem"] { padding-block: 0.4rem; white-space: normal }

.workbench {
  display: grid;
  grid-template-columns: 22.5rem minmax(0, 1fr);
  align-items: start;
  gap: 1.25rem;
  padding-top: 0;
}

.results { grid-column: -2; display: grid; grid-template-columns: minmax(0, 1fr); gap: 1.25rem }

.results > section, .settings {
  display: grid;
  grid-template-columns: minmax(0, 1fr);
  gap: 1rem;
  padding: 1.25rem;
  border: 1px solid var(--border);
  border-radius: 0.75rem;
  background: var(--card);
}

/* The form stays beside whichever result is being read. */
@media screen and (min-width: 56.01rem) {
  .settings { position: sticky; top: 0.75rem; max-height: calc(100dvh - 1.5rem); overflow-y: auto }
}

.results p { margin: 0 }
.results h2 { margin: 0; font: 700 1.35rem var(--font-heading) }

figure { margin: 0 }
figcaption { color: var(--muted-foreground) }
figcaption strong { margin-right: 0.25rem; color: var(--foreground) }

.measurements tr { --row-background: var(--card) }
.measurements th { background: var(--card) }

.swatch {
  display: inline-grid;
  place-items: center;
  min-width: 1.6rem;
  padding-inline: 0.2rem;
  height: 1.6rem;
  border: 1.5px solid var(--panel-color);
  border-radius: 0.3rem;
  background: var(--panel-tint);
  color: var(--ink);
  font: 700 0.95rem var(--font-heading);
}

.pair { display: grid; grid-template-columns: repeat(2, minmax(0, 1fr)); align-items: start; gap: 0.6rem }
.input input { width: 100%; min-width: 0 }
.field small { display: block; margin-top: 0.25rem; overflow-wrap: anywhere }

@media (max-width: 56rem) {
  .masthead, .workbench { padding-inline: 0.75rem }
  .workbench { grid-template-columns: minmax(0, 1fr) }
  .results > section, .settings { padding: 1rem 0.75rem }
  .card-heading .toolbar button { flex: auto }
}

/* On a phone, the model goes just above the buttons that change its fold. */
@media screen and (max-width: 56rem) {
  .results { display: contents }
  .results > :first-child { order: -1 }
}

/* All of the rules for printing are from here on. A view's own sheet comes after this one, so a rule
   that overrides it has to be more specific, as `.results .faces` is. */
@media print {
  html, body { padding: 0; background: none }
  .settings, .toolbar, .segmented, .zoomable-buttons, .results :is(.controls, .choices) { display: none }
  .masthead, .workbench { display: block; padding: 0 0.75rem }
  .masthead { margin-bottom: 1rem }

  /* When a page break pushes part of a grid down, Chromium prints the next row on top of it. */
  .results, .results > section { display: block }
  .results .faces { display: flex }
  .face { flex: 1 }
  .results > section { padding: 0; border: 0; break-inside: avoid }
  .results > section + section { margin-top: 1.25rem }
  .results > section > * + * { margin-block: 1rem 0 }

  /* The summary follows the title, even if its warnings then need a page of their own. */
  .results > section:first-child { break-inside: auto }
  figure, .overview, .advice, .legend, .results p, .results tr { break-inside: avoid }
  .card-heading { break-after: avoid }

  /* Paper can't be scrolled, so a table that's too wide has to wrap. */
  .measurements :is(th, td) { white-space: normal }

  /* Nor can it be panned, so it gets the whole face. The zoom is an inline style. */
  .face .zoomable-picture { scale: none !important; translate: none !important; transition: none }

  /* A tall face shrinks to fit on one page, along with its caption and the heading above. */
  .face svg[role="img"] { max-height: 80vh }
}

/* The faces stack when they can't both have the least width that face_drawing.css gives them. Side
   by side they need 23rem each, a gap of 1rem, and the workbench's 0.75rem on each side. */
@media print and (width < calc(2 * 23rem + 1rem + 2 * 0.75rem)) {
  .results .faces { display: block }
  .face + .face { margin-top: 1rem }
}
