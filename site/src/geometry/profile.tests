import ../rules/fold { all_folds }
import ../rules/layout { divide }

pub fn a4_widths(fold: Fold) -> List<F64> {
  made = divide(fold, 29_700, 200, 50) else panic("there's room")
  made.widths.map(width => F64(width) / 100.0)
}

fn is_near(a: F64, b: F64) -> Bool { (a - b).abs() < 0.000001 }

test "folding the paper puts each panel on its layer, within the width of the widest" {
  for fold in all_folds() {
    widths = a4_widths(fold)
    widest = max(widths[0], widths[1])
    for strip in trace_edge(fold, widths, 1.0) {
      height = F64(fold.layer(strip.panel)) - F64(fold.layers() - 1) / 2.0
      expect is_near(strip.from.y, height) and is_near(strip.to.y, height)
      expect max(strip.from.x.abs(), strip.to.x.abs()) < widest / 2.0 + 0.000001
    }
  }
}

// Whether the ends of `other` are on opposite sides of the line through `strip`.
fn straddles(strip: Strip, other: Strip) -> Bool {
  (dx, dy) = (strip.to.x - strip.from.x, strip.to.y - strip.from.y)
  sides =
    [other.from, other.to].map(end => dx * (end.y - strip.from.y) - dy * (end.x - strip.from.x))
  sides[0] * sides[1] < -0.000001
}

test "no panel passes through another on the way" {
  for fold in all_folds() {
    widths = a4_widths(fold)
    for percent in 0..=100 {
      strips = trace_edge(fold, widths, 0.1, progress: F64(percent) / 100.0)
      expect not strips.any(
        one => strips.any(other => straddles(one, other) and straddles(other, one))
      )
    }
  }
}
