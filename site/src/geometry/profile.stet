// The sheet seen from its top edge, at any moment between flat and folded. Here x runs to the right
// and y toward the reader, who sees the inside when it's flat and the cover when it's folded.
import math { pi }
import ../rules/fold { Fold }
import ../rules/folding { Folding, Row }

// By this much progress every crease is bent a little, so that the piece could stand on a table.
pub const standing = 0.25

pub data Point { x: F64, y: F64 }

// One panel, seen from above. `from` is the end that's on the left when the inside is showing.
pub data PanelEdge { key panel: Int, from: Point, to: Point }

pub fn Point.plus(self, other: Point) -> Point { Point { x: @x + other.x, y: @y + other.y } }
pub fn Point.opposite(self) -> Point { Point { x: -@x, y: -@y } }

fn Point.moved(self, heading: F64, distance: F64) -> Point {
  Point { x: @x + heading.cos() * distance, y: @y + heading.sin() * distance }
}

// `progress` is 0 when flat and 1 when folded, and then the layers are `gap` apart. The panel that
// stays still points along `heading`. The result is centered on the origin.
pub fn trace_edge(
  fold: Fold,
  widths: [F64],
  gap: F64,
  progress: F64 = 1.0,
  heading: F64 = 0.0,
) -> List<PanelEdge> {
  bends = List.filled_by(fold.panels - 1, crease => bend(fold, crease, progress))
  still_panel = if fold.layer(1) == fold.layers() - 1 { 2 } else { 1 }
  var direction = heading - bends[..still_panel].sum()
  var from = Point { x: 0.0, y: 0.0 }
  var edges = List<PanelEdge>()
  for panel, width in widths {
    to = from.moved(direction, width)
    edges.push(PanelEdge { panel, from, to })
    angle = bends.get(panel) else break

    // A crease is an arc that's wide enough to go around the layers inside it.
    diameter = gap * F64((fold.layer(panel + 1) - fold.layer(panel)).abs())
    from = to.moved(direction + angle / 2.0, diameter * (angle.abs() / 2.0).sin())
    direction += angle
  }

  centered(edges)
}

// One row of the finished piece, seen from the end that the cross crease leaves open. Each panel
// lies straight above or below its twin in the other row, on a layer of its own.
pub fn folded_row(folding: Folding, row: Row, widths: [F64], gap: F64) -> List<PanelEdge> {
  trace_edge(folding.fold, widths, gap).map(it => {
    y = gap * (F64(folding.layer(it.panel, row)) - F64(folding.layers() - 1) / 2.0)
    PanelEdge { panel: it.panel, from: Point { x: it.from.x, y }, to: Point { x: it.to.x, y } }
  })
}

// A crease's angle, which is positive for a valley.
fn bend(fold: Fold, crease: Int, progress: F64) -> F64 {
  slight = standing_angle(fold, crease)
  (turn, turns) = closing_turn(fold, crease)
  closing = (progress - standing) / (1.0 - standing) * F64(turns) - F64(turn)
  angle = slight * min(progress / standing, 1.0) + (pi - slight) * closing.clamp(0.0, 1.0)
  if fold.is_valley(crease) { angle } else { -angle }
}

fn standing_angle(fold: Fold, crease: Int) -> F64 {
  // A long roll would curl into a tube if each crease bent as much as the other styles' do.
  if fold.style == :roll { return 1.7 / F64(fold.panels - 1) }

  // A closed gate's flaps would collide unless its middle stayed flat until they're shut.
  if fold.style == :gate and fold.panels == 4 and crease == 1 { 0.0 } else { 1.0 }
}

// When a crease is closed, counting from 0, and how many such turns the fold takes.
fn closing_turn(fold: Fold, crease: Int) -> (Int, Int) {
  match fold.style {
    :half | :zigzag => (0, 1)
    :roll => (fold.panels - 2 - crease, fold.panels - 1)
    :gate => if fold.panels == 3 { (0, 1) } else { (crease % 2, 2) }
    :parallel => (1 - crease % 2, 2)
    :wrapped => (if crease == 0 { 1 } else { 0 }, 2)
  }
}

fn centered(edges: [PanelEdge]) -> List<PanelEdge> {
  x = middle(edges.map(it => it.from.x) + edges.map(it => it.to.x))
  y = middle(edges.map(it => it.from.y) + edges.map(it => it.to.y))
  edges.map(it => PanelEdge {
    panel: it.panel,
    from: Point { x: it.from.x - x, y: it.from.y - y },
    to: Point { x: it.to.x - x, y: it.to.y - y },
  })
}

fn bounds(values: [F64]) -> (F64, F64) {
  var least = values[0], most = values[0]
  for value in values { (least, most) = (min(least, value), max(most, value)) }
  (least, most)
}

fn middle(values: [F64]) -> F64 {
  (least, most) = bounds(values)
  (least + most) / 2.0
}

// The SVG path of one panel of a folded piece, with half of the crease at each end. The cover is
// on top.
pub fn folded_path(edges: [PanelEdge], panel: Int) -> Text {
  (from, to) = (edges[panel].from, edges[panel].to)
  (start, end) = folded_ends(edges, panel)
  lead_in = "M{pair(start.x, start.y)} Q{pair(start.x, from.y)} {pair(from.x, from.y)}"
  "{lead_in} L{pair(to.x, to.y)} Q{pair(end.x, to.y)} {pair(end.x, end.y)}"
}

// How far left and right a folded piece reaches, with its creases.
pub fn folded_extent(rows: [List<PanelEdge>]) -> (F64, F64) {
  ends = rows.flat_map(edges => edges.map(edge => folded_ends(edges, edge.panel)))
  bounds(ends.map(it => it.0.x) + ends.map(it => it.1.x))
}

fn folded_ends(edges: [PanelEdge], panel: Int) -> (Point, Point) {
  (from, to) = (edges[panel].from, edges[panel].to)
  outward = if to.x > from.x { 1.0 } else { -1.0 }
  start = if panel == 0 { from } else { apex(from, edges[panel - 1].to, -outward) }
  end = if edges.get(panel + 1) is some(next) { apex(to, next.from, outward) } else { to }
  (start, end)
}

// The outermost point of the closed crease that joins two ends.
fn apex(one: Point, other: Point, outward: F64) -> Point {
  Point { x: one.x + outward * (one.y - other.y).abs() / 2.0, y: (one.y + other.y) / 2.0 }
}

fn pair(x: F64, y: F64) -> Text { "{x.to_fixed(2)} {(-y).to_fixed(2)}" }
