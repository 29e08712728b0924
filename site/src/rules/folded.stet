// Where each panel lies once the sheet is folded flat, and the harms that this rules out.
//
// The page runs none of this. It folds a Layout on paper, by its widths and the order of its layers
// alone, so it's a check on the list of what tucks in. With a cross fold, a panel lands in the same
// place in each row, but on its own layer.
import ./design { Design }
import ./faces { Face, creases, cross_stretches, role }
import ./fold { PanelIndex, full_cover }
import ./folding { CrossFold, Folding, Row }
import ./layout { Layout }
import ./plan { Plan, work_out }

// Where an edge lands. Panel 0 runs from edge 0 to edge 1, and each crease turns the paper back.
pub spec fn edge_at(layout: Layout, edge: Int) -> Int {
  if edge <= 0 or edge > layout.widths.size { return 0 }
  width = layout.widths[edge - 1]
  edge_at(layout, edge - 1) + if edge % 2 == 1 { width } else { -width }
}

pub spec fn left_of(layout: Layout, panel: Int) -> Int {
  min(edge_at(layout, panel), edge_at(layout, panel + 1))
}

pub spec fn right_of(layout: Layout, panel: Int) -> Int {
  max(edge_at(layout, panel), edge_at(layout, panel + 1))
}

// No panel sticks out past the covers, except into a short cover's strip.
pub proof fn stays_within_cover(layout: Layout, panel: PanelIndex) {
  require panel < layout.fold.panels

  spec cover = full_cover(layout.fold)
  claim left_of(layout, cover) - (layout.strip() else 0) <= left_of(layout, panel)
  claim right_of(layout, panel) <= right_of(layout, cover)
}

// Once it's folded, A stops short of the open edge by at least the figure as it was typed, and by
// just what the printer is told.
pub proof fn cover_stops_short(design: Design, plan: Plan) {
  require work_out(design) == plan and design.fold.style != :gate

  spec layout = plan.layout
  spec strip = edge_at(layout, 0) - left_of(layout, 1)
  claim if design.short_cover is some(asked) and asked > 0 {
    strip * design.unit.tick >= asked
      and layout.strip() == strip
      and layout.widest() == layout.widths[0] + strip
  }
}

// The harm to rule out: shortening A when the front cover is some other panel.
pub proof fn front_cover_is_a(folding: Folding, face: Face, panel: PanelIndex, row: Row) {
  require folding.fold.style.takes_short_cover()
  require panel < folding.fold.panels and folding.cross.rows().has(row)
  claim (role(folding, face, panel, row) == :front_cover)
    == (face == :outside and panel == 0 and row == :bottom)
}

// The folded piece is no wider than its widest panel, which is the width that an envelope is given.
pub proof fn folds_to_widest(layout: Layout, one: PanelIndex, other: PanelIndex) {
  require one < layout.fold.panels and other < layout.fold.panels
  claim right_of(layout, one) - left_of(layout, other) <= layout.widest()
}

// Panels on the same layer don't overlap, so the piece is no thicker than its count of layers.
pub proof fn layers_are_single(layout: Layout, one: PanelIndex, other: PanelIndex) {
  require one < other < layout.fold.panels
  require layout.fold.layer(one) == layout.fold.layer(other)
  claim right_of(layout, one) <= left_of(layout, other)
    or right_of(layout, other) <= left_of(layout, one)
}

// Whether a layer is inside the bend that joins two others.
pub spec fn is_between(layer: Int, one: Int, other: Int) -> Bool {
  min(one, other) < layer < max(one, other)
}

// Each crease joins a pair of layers. Two at the same edge would have to cut through each other if
// each had just one of its layers inside the other.
pub spec fn are_tangled(one: (Int, Int), other: (Int, Int)) -> Bool {
  min(one.0, one.1) < min(other.0, other.1) < max(one.0, one.1) < max(other.0, other.1)
}

// A stretch of a style's crease, bent as it's drawn, turns the paper over and leads to the next
// panel's layer. A valley leads up from a face that's up.
pub proof fn folds_as_drawn(layout: Layout, cross: CrossFold, crease: PanelIndex, row: Row) {
  require crease < layout.fold.panels - 1 and cross.rows().has(row)

  spec folding = Folding { fold: layout.fold, cross }
  spec is_inside_up = folding.is_inside_up(crease, row)
  spec rises = folding.layer(crease + 1, row) > folding.layer(crease, row)
  claim folding.is_inside_up(crease + 1, row) != is_inside_up
  claim rises == (creases(layout, cross, :inside, row)[crease].is_valley == is_inside_up)
}

// So does a stretch of the cross crease.
pub proof fn halves_as_drawn(layout: Layout, cross: CrossFold, panel: PanelIndex) {
  require cross != :uncrossed and panel < layout.fold.panels

  spec folding = Folding { fold: layout.fold, cross }
  spec is_inside_up = folding.is_inside_up(panel, :bottom)
  spec rises = folding.layer(panel, :top) > folding.layer(panel, :bottom)
  claim folding.is_inside_up(panel, :top) != is_inside_up
  claim rises == (cross_stretches(layout, cross, :inside)[panel].is_valley == is_inside_up)
}

// A style's creases go to the left and right edges by turns, and none cuts through another there.
pub proof fn creases_nest(folding: Folding, one: PanelIndex, other: PanelIndex) {
  require one < folding.fold.panels - 1 and other < folding.fold.panels - 1
  require one % 2 == other % 2
  claim every row in folding.cross.rows() {
    every other_row in folding.cross.rows() {
      not are_tangled(
        (folding.layer(one, row), folding.layer(one + 1, row)),
        (folding.layer(other, other_row), folding.layer(other + 1, other_row)),
      )
    }
  }
}

// Nor do the cross crease's stretches, which all go to the top edge.
pub proof fn cross_stretches_nest(folding: Folding, one: PanelIndex, other: PanelIndex) {
  require folding.cross != :uncrossed and one < folding.fold.panels and other < folding.fold.panels
  claim not are_tangled(
    (folding.layer(one, :top), folding.layer(one, :bottom)),
    (folding.layer(other, :top), folding.layer(other, :bottom)),
  )
}

// A panel stops at least an allowance short of any crease that's folded around it, such as a spine,
// with no cross fold or whichever rows they're in. That leaves out the crease's own two letters,
// since a doubled sheet goes round a bend as one.
pub proof fn rows_clear_creases(
  layout: Layout,
  cross: CrossFold,
  crease: PanelIndex,
  crease_row: Row,
  panel: PanelIndex,
  row: Row,
) {
  require crease < layout.fold.panels - 1 and panel < layout.fold.panels
  require panel != crease and panel != crease + 1

  spec folding = Folding { fold: layout.fold, cross }
  spec is_inside = is_between(
    folding.layer(panel, row),
    folding.layer(crease, crease_row),
    folding.layer(crease + 1, crease_row),
  )
  spec bend = edge_at(layout, crease + 1)
  claim not is_inside
    or if bend == right_of(layout, crease) {
      right_of(layout, panel) + layout.allowance <= bend
    } else {
      bend + layout.allowance <= left_of(layout, panel)
    }
}

// A cross fold only leaves two panels on one layer if they already lay side by side in one row.
pub proof fn rows_share_no_layer(folding: Folding, one: PanelIndex, other: PanelIndex) {
  require folding.cross != :uncrossed and one < folding.fold.panels and other < folding.fold.panels
  claim folding.layer(one, :top) != folding.layer(other, :bottom)
  claim every row: Row {
    (folding.layer(one, row) == folding.layer(other, row))
      == (folding.fold.layer(one) == folding.fold.layer(other))
  }
}
