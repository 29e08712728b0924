/* The rules for printing are in site/style.css, and repeat this least width and this gap. */
.faces {
  display: grid;
  grid-template-columns: repeat(auto-fit, minmax(min(23rem, 100%), 1fr));
  gap: 1rem;
}

figcaption { margin: 0 6rem 0.3rem 0 }
svg { display: block; width: 100% }

/* The zoom buttons go beside the caption, where they can't cover a figure. */
figure :global(.zoomable-buttons) { inset: auto 0 100% auto; scale: 0.85; transform-origin: 100% 100% }

/* face_placement.stet leaves room for these sizes of type, so change the two together. */
text { font-size: 15px; text-anchor: middle; fill: var(--foreground) }
.width, .height, .position, .from-top { font-weight: 600 }
.from-top.last { text-anchor: start }
.edge { font-size: 14px; font-weight: 400; fill: var(--muted-foreground) }
.letter { font: 700 34px var(--font-heading); fill: var(--ink) }
.role { font-size: 14px; fill: var(--ink); dominant-baseline: middle }
.halved .role { font-size: 17px }
.upside-down rect { fill: var(--ink) }
.upside-down text { font-size: 16px; font-weight: 600; fill: #fff; dominant-baseline: middle }
.dimension { fill: none; stroke: var(--muted-foreground) }

rect.bleed { fill: var(--bleed) }
rect.paper { fill: var(--panel-tint) }
rect.safe { fill: #fffb; stroke: var(--safe); stroke-dasharray: 2 3 }
rect.trim { fill: none; stroke: var(--ink); stroke-width: 1.25 }
.crease { stroke-width: 2.5 }
.crease.valley { stroke: var(--valley); stroke-dasharray: 8 5 }
.crease.mountain { stroke: var(--mountain); stroke-dasharray: 14 4 2 4 }

.legend {
  display: flex;
  flex-wrap: wrap;
  gap: 0.35rem 1.25rem;
  padding: 0;
  list-style: none;
  font-size: 0.8125rem;
  color: var(--muted-foreground);
  print-color-adjust: exact;
}

.legend li { display: flex; align-items: center; gap: 0.4rem; margin: 0 }
.key { width: 34px; height: 12px }
.key.bleed { background: var(--bleed) }
.key.safe { border: 1px dashed var(--safe); background: #fff }
.key.trim { height: 1.5px; background: var(--foreground) }

.key.valley {
  height: 2px;
  background: repeating-linear-gradient(90deg, var(--valley) 0 8px, #0000 0 13px);
}

.key.mountain {
  height: 2px;
  background: repeating-linear-gradient(
    90deg, var(--mountain) 0 12px, #0000 0 16px, var(--mountain) 0 18px, #0000 0 22px
  );
}
