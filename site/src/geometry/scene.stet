// The flyer standing on a table, seen from a little above. There's no perspective, so each panel is
// a parallelogram that an SVG matrix can draw on.
import math { pi }
import ../rules/faces { Face, is_upside_down }
import ../rules/folding { CrossFold, Row }
import ../rules/plan { Plan }
import ./profile { Point, PanelEdge, trace_edge }

// How far down the picture something moves for each step toward the reader.
const tilt = 0.3
const turn_on_table = 0.22

// How much of the slider a cross fold takes.
const halving_share = 0.3

// The face of a panel that shows. `corner` is where its artwork's top left is in the picture, and
// `across` and `down` lead from there along that artwork's edges.
pub data Leaf {
  panel: Int,
  row: Row,
  face: Face,
  corner: Point,
  across: Point,
  down: Point,
  width: F64,
  height: F64,
}

// A panel at the sheet's full height, with the places of its top corners in the picture.
data Wall { panel: Int, face: Face, left: Point, right: Point, width: F64 }

// The panels from back to front, sized to stay in a picture that's centered on the origin.
pub fn leaves(plan: Plan, progress: F64, picture_width: F64, picture_height: F64) -> List<Leaf> {
  (in_style, halving) = stages(plan.cross, progress)
  scale = scale_for(plan, halving, picture_width, picture_height)

  // The piece rises as it's halved, to stay in the middle of the picture.
  top_height = F64(plan.row_height(:top)) * scale
  drop = top_height * (3.0 + (halving * pi).cos()) / 4.0
  bottom_height = F64(plan.row_height(:bottom)) * scale
  bottom = walls(plan, in_style, scale).map(it => bottom_leaf(it, drop, bottom_height))
  if not plan.cross.is_halved() { return bottom }

  angle = halving * if plan.cross == :halve_first { pi } else { -pi }
  top = bottom.map(it => top_leaf(plan, it, angle, top_height))
  if plan.cross == :halve_first and halving == 1.0 { return doubled(bottom, top) }
  if angle >= 0.0 { return bottom + top }

  // Once the top row has leaned back far enough to show its other side, its back is nearest.
  (if top[0].face == bottom[0].face { top } else { top.reversed() }) + bottom
}

// How far along the style's folds and the cross fold are. One ends before the other begins.
fn stages(cross: CrossFold, progress: F64) -> (F64, F64) {
  style_share = 1.0 - halving_share
  match cross {
    :uncrossed => (progress, 0.0)
    :halve_first =>
      (max(1.0 - (1.0 - progress) / style_share, 0.0), min(progress / halving_share, 1.0))
    :halve_last =>
      (min(progress / style_share, 1.0), max(1.0 - (1.0 - progress) / halving_share, 0.0))
  }
}

fn scale_for(plan: Plan, halving: F64, picture_width: F64, picture_height: F64) -> F64 {
  // The view closes in on a sheet that's halved first, so that the style's folds fill the picture.
  openness = if plan.cross == :halve_first { (halving * pi / 2.0).cos() } else { 1.0 }
  (sheet, height) = (F64(plan.layout.sheet), F64(plan.height) * (1.0 + openness) / 2.0)

  // As a top row swings over, it reaches out to one side, and a little above where it stood. It
  // needs that room until it's well past level.
  swing = if plan.cross.is_halved() { F64(plan.height) * min(2.0 * openness, 1.0) } else { 0.0 }

  // No fold reaches farther from front to back than about six tenths of its sheet.
  min(
    picture_width / (sheet + swing * turn_on_table.sin()),
    picture_height / (height + 0.6 * sheet * tilt + 0.06 * swing),
  )
}

fn bottom_leaf(whole: Wall, drop: F64, height: F64) -> Leaf {
  Leaf {
    panel: whole.panel,
    row: :bottom,
    face: whole.face,
    corner: Point { x: whole.left.x, y: whole.left.y + drop },
    across: whole.right.plus(whole.left.opposite()),
    down: Point { x: 0.0, y: height },
    width: whole.width,
    height,
  }
}

// The panel that's hinged to the top of `below`, and has swung toward the reader by `angle`.
fn top_leaf(plan: Plan, below: Leaf, angle: F64, height: F64) -> Leaf {
  forward = height * angle.sin()
  down = Point {
    x: forward * turn_on_table.sin(),
    y: height * angle.cos() - forward * turn_on_table.cos() * tilt,
  }

  swung = Leaf { ..below, row: :top, corner: below.corner.plus(down.opposite()), down, height }
  is_mirrored = swung.across.x * down.y < swung.across.y * down.x
  shown = if is_mirrored { swung.other_face() } else { swung }
  if is_upside_down(plan.folding(), shown.face, shown.panel, :top) { shown.turned() } else { shown }
}

fn Leaf.other_face(self) -> Leaf {
  face = if @face == :inside { Face.outside } else { Face.inside }
  Leaf { ..self, face, corner: @corner.plus(@across), across: @across.opposite() }
}

fn Leaf.turned(self) -> Leaf {
  corner = @corner.plus(@across).plus(@down)
  Leaf { ..self, corner, across: @across.opposite(), down: @down.opposite() }
}

// In a doubled sheet, each top panel lies against the inside of its bottom one.
fn doubled(bottom: [Leaf], top: [Leaf]) -> List<Leaf> {
  var placed = List<Leaf>()
  for i, below in bottom {
    placed.extend(if below.face == :inside { [below, top[i]] } else { [top[i], below] })
  }

  placed
}

fn walls(plan: Plan, progress: F64, scale: F64) -> List<Wall> {
  widths = plan.layout.widths.map(width => F64(width) * scale)

  // The gap is too small to see, but it settles which of two closed panels is in front.
  edges = trace_edge(plan.layout.fold, widths, 0.01, progress: progress, heading: turn_on_table)
  back_to_front(edges.map(edge => wall(edge, widths[edge.panel], F64(plan.height) * scale)))
}

fn wall(edge: PanelEdge, width: F64, height: F64) -> Wall {
  from = Point { x: edge.from.x, y: edge.from.y * tilt - height / 2.0 }
  to = Point { x: edge.to.x, y: edge.to.y * tilt - height / 2.0 }
  (face, left, right) = if from.x <= to.x {
    (Face.inside, from, to)
  } else {
    (Face.outside, to, from)
  }

  Wall { panel: edge.panel, face, left, right, width }
}

// Panels never cross, so among any of them there's one that hides none of the rest.
fn back_to_front(take unplaced: List<Wall>) -> List<Wall> {
  var placed = List<Wall>()
  while not unplaced.is_empty() {
    farthest = unplaced.find_where(one => not unplaced.any(other => one.hides(other))) else 0
    placed.push(unplaced.remove(farthest))
  }

  placed
}

fn Wall.hides(self, other: Wall) -> Bool {
  (left, right) = (max(@left.x, other.left.x), min(@right.x, other.right.x))
  middle = (left + right) / 2.0
  right - left > 0.1 and @top_at(middle) > other.top_at(middle)
}

fn Wall.top_at(self, x: F64) -> F64 {
  @left.y + (@right.y - @left.y) * (x - @left.x) / (@right.x - @left.x)
}
