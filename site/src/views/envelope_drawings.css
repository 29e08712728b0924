.end-view { flex: 55 1 27.5rem }
.flat-view { flex: 34 1 17rem }
svg { display: block; width: 100%; max-height: 18rem }

text { font-size: 13px; text-anchor: middle; fill: var(--foreground) }
.on-paper { fill: var(--ink) }
.dimension { fill: none; stroke: var(--muted-foreground) }

.envelope { fill: #f6ead0; stroke: #a88549; stroke-width: 2; stroke-linejoin: round }
.envelope.tight { fill: #fbdcd6; stroke: #cf2c26 }
.flap { fill: none; stroke: #a88549; stroke-dasharray: 4 3 }
.piece { fill: var(--panel-color); fill-opacity: 0.3; stroke: var(--panel-color) }
.others { fill: #fffdf8; stroke: #2d262255 }
.folded :global(path) { stroke: var(--panel-color) }

@media (max-width: 34rem) {
  .end-view text { font-size: 19px }
}
