// Where each panel lies once the sheet is folded flat, and the harms that this rules out.
//
// The page runs none of this. It folds a Layout on paper, by its widths and the order of its layers
// alone, so it's a check on the list of what tucks in.
import ./fold { PanelIndex, full_cover, wraps_around }
import ./layout { Layout }

// Where an edge lands. Panel 0 runs from edge 0 to edge 1, and each crease turns the paper back.
pub spec fn edge_at(layout: Layout, edge: Int) -> Int {
  if edge <= 0 or edge > layout.widths.size { return 0 }
  width = layout.widths[edge - 1]
  edge_at(layout, edge - 1) + if edge % 2 == 1 { width } else { -width }
}

pub spec fn left_of(layout: Layout, panel: Int) -> Int {
  min(edge_at(layout, panel), edge_at(layout, panel + 1))
}

pub spec fn right_of(layout: Layout, panel: Int) -> Int {
  max(edge_at(layout, panel), edge_at(layout, panel + 1))
}

// No panel sticks out past the covers.
pub proof fn stays_within_cover(layout: Layout, panel: PanelIndex) {
  require panel < layout.fold.panels

  spec cover = full_cover(layout.fold)
  claim left_of(layout, cover) <= left_of(layout, panel)
  claim right_of(layout, panel) <= right_of(layout, cover)
}

// The folded piece is no wider than its widest panel, which is the width that an envelope is given.
pub proof fn folds_to_widest(layout: Layout, one: PanelIndex, other: PanelIndex) {
  require one < layout.fold.panels and other < layout.fold.panels
  claim right_of(layout, one) - left_of(layout, other) <= layout.widest()
}

// A panel stops at least an allowance short of any crease that's folded around it, such as a spine.
pub proof fn clears_creases(layout: Layout, crease: PanelIndex, panel: PanelIndex) {
  require crease < layout.fold.panels - 1 and panel < layout.fold.panels
  require wraps_around(layout.fold, crease, panel)

  spec bend = edge_at(layout, crease + 1)
  claim if bend == right_of(layout, crease) {
    right_of(layout, panel) + layout.allowance <= bend
  } else {
    bend + layout.allowance <= left_of(layout, panel)
  }
}

// Panels on the same layer don't overlap, so the piece is no thicker than its count of layers.
pub proof fn layers_are_single(layout: Layout, one: PanelIndex, other: PanelIndex) {
  require one < other < layout.fold.panels
  require layout.fold.layer(one) == layout.fold.layer(other)
  claim right_of(layout, one) <= left_of(layout, other)
    or right_of(layout, other) <= left_of(layout, one)
}
