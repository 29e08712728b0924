// The flyer standing on a table, seen from a little above. There's no perspective, so each panel is
// a parallelogram that an SVG matrix can draw on.
import ../rules/faces { Face }
import ../rules/plan { Plan }
import ./profile { Point, Strip, trace_edge }

// How far down the picture something moves for each step toward the reader.
const tilt = 0.3
const turn_on_table = 0.22

// The face of a panel that shows, with the places of its top corners in the picture.
pub data Wall { key panel: Int, face: Face, left: Point, right: Point, width: F64, height: F64 }

// The panels from back to front, sized to stay in a picture that's centered on the origin.
pub fn walls(plan: Plan, progress: F64, picture_width: F64, picture_height: F64) -> List<Wall> {
  (sheet, height) = (F64(plan.layout.sheet), F64(plan.height))

  // No fold reaches farther from front to back than about six tenths of its sheet.
  scale = min(picture_width / sheet, picture_height / (height + 0.6 * sheet * tilt))
  widths = plan.layout.widths.map(width => F64(width) * scale)

  // The gap is too small to see, but it settles which of two closed panels is in front.
  strips = trace_edge(plan.layout.fold, widths, 0.01, progress: progress, heading: turn_on_table)
  back_to_front(strips.map(strip => wall(strip, widths[strip.panel], height * scale)))
}

fn wall(strip: Strip, width: F64, height: F64) -> Wall {
  from = Point { x: strip.from.x, y: strip.from.y * tilt - height / 2.0 }
  to = Point { x: strip.to.x, y: strip.to.y * tilt - height / 2.0 }
  (face, left, right) = if from.x <= to.x {
    (Face.inside, from, to)
  } else {
    (Face.outside, to, from)
  }

  Wall { panel: strip.panel, face, left, right, width, height }
}

// Panels never cross, so among any of them there's one that hides none of the rest.
fn back_to_front(take unplaced: List<Wall>) -> List<Wall> {
  var placed = List<Wall>()
  while not unplaced.is_empty() {
    farthest = unplaced.find_where(one => not unplaced.any(other => one.hides(other))) else 0
    placed.push(unplaced.remove(farthest))
  }

  placed
}

fn Wall.hides(self, other: Wall) -> Bool {
  (left, right) = (max(@left.x, other.left.x), min(@right.x, other.right.x))
  middle = (left + right) / 2.0
  right - left > 0.1 and @top_at(middle) > other.top_at(middle)
}

fn Wall.top_at(self, x: F64) -> F64 {
  @left.y + (@right.y - @left.y) * (x - @left.x) / (@right.x - @left.x)
}
