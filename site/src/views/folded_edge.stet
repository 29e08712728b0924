import ../geometry/profile { folded_path, folded_row }
import ../rules/fold { Style }
import ../rules/folding { Folding }

// A folded piece seen end on, centered on the origin, with its layers `gap` apart.
pub view FoldedEdge(folding: Folding, widths: List<F64>, gap: F64, ...g) {
  <g fill="none" ...>
    for row in folding.cross.rows() {
      edges = folded_row(folding, row, widths, gap)
      for edge in edges {
        <path class="panel panel-{edge.panel}" d={folded_path(edges, edge.panel)}/>
      }
    }
  </g>
}

// A style's emblem, with its tucks exaggerated.
pub view StyleIcon(style: Style) {
  fold = style.with_panels(if style == :gate { 3 } else { 4 })
  tuck = if style == :gate { 23.0 } else { 4.0 }
  widths = List.filled_by(fold.panels, panel => 40.0 - tuck * F64(fold.depth(panel)))

  <svg viewBox="-32 -14 64 28" width="64" aria-hidden="true">
    <FoldedEdge
      folding={Folding { fold }}
      widths={widths}
      gap={if fold.layers() == 2 { 10.0 } else { 5.5 }}
      stroke="currentColor"
      stroke-width="1.75"
      stroke-linecap="round"
    />
  </svg>
}
