// Where the panels and creases are on each face, measured from that face's left trimmed edge.
import ./fold { PanelIndex }
import ./folding { CrossFold, Folding, Row }
import ./layout { Layout }

// The outside is the front of the sheet. Turning it over, left to right, shows the inside.
pub table Face | label: Str | side: Str {
  outside      | "Outside"  | "front"
  inside       | "Inside"   | "back"
}

pub table Role | label: Str {
  front_cover  | "Front cover"
  back_cover   | "Back cover"
  tucked       | "Tucks in"
  inner        | "Inner page"
}

pub data Span { key panel: Int, left: Int, right: Int }
pub data Crease { key at: Int, is_valley: Bool }

// The part of the cross crease that runs across one panel.
pub data CrossStretch { span: Span, is_valley: Bool }

pub fn span(layout: Layout, face: Face, panel: Int) -> Span {
  require 0 <= panel < layout.fold.panels
  claim result.panel == panel and result.right - result.left == layout.widths[panel]
  claim 0 <= result.left and result.right <= layout.sheet

  // To its left are the earlier letters on the inside, and the later ones on the outside.
  claim result.left == match face {
    :inside => layout.widths[..panel].sum()
    :outside => layout.widths[panel + 1..].sum()
  }

  (start, end) = (layout.widths[..panel].sum(), layout.widths[..panel + 1].sum())
  match face {
    :inside => Span { panel, left: start, right: end }
    :outside => Span { panel, left: layout.sheet - end, right: layout.sheet - start }
  }
}

// A face's panels, from left to right.
pub fn spans(layout: Layout, face: Face) -> List<Span> {
  claim result.size == layout.fold.panels
  claim every one in result { one.right - one.left == layout.widths[one.panel] }

  // They cover the sheet, with no gap and no overlap.
  claim result[0].left == 0 and result[result.size - 1].right == layout.sheet
  claim every i in 1..result.size { result[i].left == result[i - 1].right }

  // The drawings and exports use this list, and the table uses `span`, so the two have to agree.
  claim every one in result { one == span(layout, face, one.panel) }

  count = layout.fold.panels
  List.filled_by(count, i => span(layout, face, if face == :inside { i } else { count - 1 - i }))
}

// The style's creases in one row of a face, from left to right.
pub fn creases(layout: Layout, cross: CrossFold, face: Face, row: Row) -> List<Crease> {
  claim result.size == layout.fold.panels - 1
  claim every i in 0..result.size { result[i].at == spans(layout, face)[i].right }
  claim if face == :inside and row == :bottom {
    every i in 0..result.size { result[i].is_valley == layout.fold.is_valley(i) }
  }

  (folding, panels) = (Folding { fold: layout.fold, cross }, spans(layout, face))
  List.filled_by(panels.size - 1, i => {
    crease = min(panels[i].panel, panels[i + 1].panel)
    Crease { at: panels[i].right, is_valley: folding.is_valley(crease, row) == (face == :inside) }
  })
}

// A face's cross crease, from left to right.
pub fn cross_stretches(layout: Layout, cross: CrossFold, face: Face) -> List<CrossStretch> {
  claim result.size == if cross == :uncrossed { 0 } else { layout.fold.panels }
  claim every i in 0..result.size { result[i].span == spans(layout, face)[i] }

  if not cross.is_halved() { return [] }
  folding = Folding { fold: layout.fold, cross }
  spans(layout, face).map(place => CrossStretch {
    span: place,
    is_valley: folding.is_cross_valley(place.panel) == (face == :inside),
  })
}

// The back's creases mirror the front's, and a valley on one is a mountain on the other.
pub proof fn faces_mirror(layout: Layout, cross: CrossFold, row: Row, i: Size) {
  require i < layout.fold.panels - 1

  spec front = creases(layout, cross, :outside, row)[i]
  spec back = creases(layout, cross, :inside, row)[layout.fold.panels - 2 - i]
  claim back.at == layout.sheet - front.at
  claim back.is_valley != front.is_valley
}

// So it is with each stretch of the cross crease.
pub proof fn cross_stretches_mirror(layout: Layout, cross: CrossFold, i: Size) {
  require cross != :uncrossed and i < layout.fold.panels

  spec front = cross_stretches(layout, cross, :outside)[i]
  spec back = cross_stretches(layout, cross, :inside)[layout.fold.panels - 1 - i]
  claim back.span.panel == front.span.panel and back.is_valley != front.is_valley
}

// Where two creases cross, three of the four stretches bend one way, and one the other.
pub proof fn crossings_are_three_to_one(layout: Layout, cross: CrossFold, face: Face, i: Size) {
  require cross != :uncrossed and i < layout.fold.panels - 1

  spec around = [
    creases(layout, cross, face, :top)[i].is_valley,
    creases(layout, cross, face, :bottom)[i].is_valley,
    cross_stretches(layout, cross, face)[i].is_valley,
    cross_stretches(layout, cross, face)[i + 1].is_valley,
  ]
  claim around.count(is_valley => is_valley) is 1 | 3
}

// Each lettered panel is in the mirrored place on the other face, so its two sides line up.
pub proof fn panels_mirror(layout: Layout, panel: Size) {
  require panel < layout.fold.panels

  spec front = span(layout, :outside, panel)
  spec back = span(layout, :inside, panel)
  claim back.left == layout.sheet - front.right and back.right == layout.sheet - front.left
  claim spans(layout, :inside)[panel] == back
  claim spans(layout, :outside)[layout.fold.panels - 1 - panel] == front
}

// The covers are whatever shows on the top and on the underside of the finished piece.
pub fn role(folding: Folding, face: Face, panel: Size, row: Row) -> Role {
  claim never panics

  layer = folding.layer(panel, row)
  is_up = folding.is_inside_up(panel, row) == (face == :inside)
  if layer == folding.layers() - 1 and is_up { return :front_cover }
  if layer == 0 and not is_up { return :back_cover }
  if folding.fold.depth(panel) > 0 { :tucked } else { :inner }
}

// The front cover is the bottom half of the style's own, and halved last, its top half is the back.
pub proof fn covers_are_halved(folding: Folding, face: Face, panel: PanelIndex, row: Row) {
  require folding.cross != :uncrossed and panel < folding.fold.panels

  spec was_front = face == :outside and folding.fold.layer(panel) == folding.fold.layers() - 1
  spec now = role(folding, face, panel, row)
  claim (now == :front_cover) == (was_front and row == :bottom)
  claim if folding.cross == :halve_last { (now == :back_cover) == (was_front and row == :top) }

  // The harm to rule out: a cover that's on its head. The top row hangs down once it's folded over.
  claim if now is :front_cover | :back_cover {
    is_upside_down(folding, face, panel, row) == (row == :top)
  }
}

// Whether a panel's artwork has to be turned, to be upright when it's read.
pub fn is_upside_down(folding: Folding, face: Face, panel: Size, row: Row) -> Bool {
  claim never panics

  match folding.cross {
    :uncrossed => false
    :halve_first => face == :outside and row == :top
    :halve_last => role(folding, face, panel, row) == :back_cover
  }
}
