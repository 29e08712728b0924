.preview {
  display: grid;
  align-content: center;
  padding: 0.25rem 1rem 0.75rem;
  border-radius: 0.5rem;
  background: radial-gradient(at 50% 30%, var(--table-lit), var(--table));
}

svg { width: 100%; max-height: 19rem; filter: drop-shadow(5px 8px 6px #2d1c0f40) }
.controls { display: flex; align-items: center; gap: 0.75rem }
.controls input { flex: 1; min-width: 0 }

.leaf { color: var(--panel-color) }
.stock { fill: color-mix(in srgb, var(--panel-color) 7%, #fffdf8); stroke: #2d262240; stroke-width: 0.6 }
.leaf.cover { color: #fffaf0 }
.cover .stock { fill: var(--panel-color) }
.shade { fill: #2d1c0f }

text { fill: currentColor; text-anchor: middle; text-rendering: geometricPrecision }
.title { font: italic 700 28px var(--font-heading) }
.mark { font: 700 17px var(--font-heading) }
.plate { fill: none; stroke: currentColor; stroke-width: 1.75; stroke-linecap: round }
.course { fill: currentColor }
.dish { stroke: #2d262238; stroke-width: 2.5 }
