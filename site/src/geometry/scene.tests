import ../rules/design { Design }
import ../rules/fold { all_folds }
import ../rules/folding { all_foldings }
import ../rules/length { inch, millimeter }
import ../rules/paper { Side }
import ../rules/plan { plan_of }

test "every fold shows its inside when it's flat, and its front cover when it's closed" {
  for folding in all_foldings() {
    made = plan_of(Design { fold: folding.fold, cross_fold: folding.cross })
    expect leaves(made, 0.0, 500.0, 300.0).all(it => it.face == :inside)
    nearest = leaves(made, 1.0, 500.0, 300.0)[folding.panels().size - 1]
    expect faces.role(folding, nearest.face, nearest.panel, nearest.row) == :front_cover
  }
}

fn corners(leaf: Leaf) -> List<Point> {
  far = leaf.corner.plus(leaf.across)
  [leaf.corner, far, leaf.corner.plus(leaf.down), far.plus(leaf.down)]
}

test "the model stays inside its picture" {
  height: Side = each(60_000_000, 210_000_000, 420_000_000, 900_000_000, 1_524_000_000)
  (cross_fold, short_cover) = (each(CrossFold.all), each(0, inch))
  for fold in all_folds() {
    made = plan_of(Design { fold, height, cross_fold, short_cover })
    for percent in 0..=100 by 2 {
      for it in leaves(made, F64(percent) / 100.0, 500.0, 300.0).flat_map(corners) {
        expect it.x.abs() <= 250.1 and it.y.abs() <= 150.0
      }
    }
  }
}

// An open gate's flaps lie side by side, so either can be drawn first.
fn overlap(one: Leaf, other: Leaf) -> Bool {
  apart = 2.0 * (one.corner.x - other.corner.x) + one.across.x - other.across.x
  apart.abs() < one.across.x.abs() + other.across.x.abs()
}

// The model finds which panel hides which from where they've moved to.
test "the closed model has every panel on its layer, and with the right face up" {
  folding = each(all_foldings())
  design = Design { fold: folding.fold, cross_fold: folding.cross, short_cover: each(0, inch) }
  closed = leaves(plan_of(design), 1.0, 500.0, 300.0)
  for i, nearer in closed {
    hidden = closed[..i].filter(it => overlap(it, nearer))
    expect hidden.all(
      it => folding.layer(it.panel, it.row) < folding.layer(nearer.panel, nearer.row)
    )
  }

  expect closed.all(it => (it.face == :inside) == folding.is_inside_up(it.panel, it.row))
}

fn is_parallel(one: Point, other: Point) -> Bool {
  (one.x * other.y - one.y * other.x).abs() < 0.001
}

test "the cross fold only moves while the style's folds are all open, or all shut" {
  (fold, cross_fold) = (each(all_folds()), each(CrossFold.halve_first, :halve_last))
  made = plan_of(Design { fold, cross_fold })
  var swinging_frames = 0
  for percent in 0..=100 {
    shown = leaves(made, F64(percent) / 100.0, 500.0, 300.0)
    if shown.all(it => it.down.x.abs() < 0.001) { continue }
    swinging_frames += 1
    expect shown.all(it => is_parallel(it.across, shown[0].across))
    is_open = shown.all(it => it.row == :top or it.face == :inside)
    expect is_open == (cross_fold == :halve_first)
  }

  expect swinging_frames == 29
}

test "once a sheet is halved first, the top row's outside reads upright" {
  made = plan_of(Design { cross_fold: :halve_first })
  top = leaves(made, 0.3, 500.0, 300.0).filter(it => it.row == :top)
  expect top.size == 3
  expect top.all(it => it.face == :outside and it.across.x > 0.0 and it.down.y > 0.0)
}

fn model_height(made: Plan, percent: Int) -> F64 {
  points = leaves(made, F64(percent) / 100.0, 500.0, 300.0).flat_map(corners)
  var top = 0.0, bottom = 0.0
  for point in points { (top, bottom) = (min(top, point.y), max(bottom, point.y)) }
  bottom - top
}

// On its side, it's the picture's width that sets the limit.
test "halved first, an A3 roll fills most of the picture's height while it rolls" {
  (width, height, least) = each((297, 420, 235.0), (420, 297, 175.0))
  made = plan_of(Design {
    width: width * millimeter,
    height: height * millimeter,
    cross_fold: :halve_first,
  })

  for percent in 30..=100 { expect model_height(made, percent) > least }
}

test "the view closes in without a jump while a sheet is halved first, and otherwise keeps still" {
  cross_fold = each(CrossFold.all)
  made = plan_of(Design { height: 420 * millimeter, cross_fold })
  sizes = List.filled_by(101, percent => leaves(made, F64(percent) / 100.0, 500.0, 300.0)[0].height)
  for percent in 1..=100 {
    growth = sizes[percent] / sizes[percent - 1]
    is_closing_in = cross_fold == :halve_first and percent <= 30
    expect if is_closing_in { 1.0 < growth < 1.06 } else { growth == 1.0 }
  }
}
