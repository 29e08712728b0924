import ../rules/design { Design, Margin }
import ../rules/fold { all_folds }
import ../rules/layout { divide }
import ../rules/paper { SheetSize, Stock }
import ../rules/plan { plan_of, work_out }

pub fn a4_widths(fold: Fold) -> List<F64> {
  made = divide(fold, 29_700, 200, 50) else panic("there's room")
  made.widths.map(width => F64(width) / 100.0)
}

// In millimeters, whichever unit the sheet is sold in.
fn standard_widths(
  fold: Fold,
  size: SheetSize,
  stock: Stock,
  short_cover: Margin? = none,
) -> List<F64> {
  var design = Design { fold, short_cover }
  design.choose_sheet_size(size)
  design.choose_stock(stock)
  plan_of(design).layout.widths.map(width => F64(width * design.unit.tick) / 1_000_000.0)
}

fn is_near(a: F64, b: F64) -> Bool { (a - b).abs() < 0.000001 }

fn expect_folds_flat(fold: Fold, widths: [F64]) {
  widest = max(widths[0], widths[1])
  for edge in trace_edge(fold, widths, 1.0) {
    height = F64(fold.layer(edge.panel)) - F64(fold.layers() - 1) / 2.0
    expect is_near(edge.from.y, height) and is_near(edge.to.y, height)
    expect max(edge.from.x.abs(), edge.to.x.abs()) < widest / 2.0 + 0.000001
  }
}

test "folding the paper puts each panel on its layer, within the width of the widest" {
  for fold in all_folds() {
    expect_folds_flat(fold, a4_widths(fold))
    for size in SheetSize.all {
      for stock in Stock.all { expect_folds_flat(fold, standard_widths(fold, size, stock)) }
    }
  }
}

test "any design folds flat in the same way" (design: Design) {
  for fold in all_folds() {
    made = work_out(Design { ..design, fold }) else continue
    expect_folds_flat(fold, made.layout.widths.map(width => F64(width)))
  }
}

// Its panels are 2.25, 2.25, 2.125, 2.125 and then four of 2.0625 in, and its allowance is 0.125.
test "a wrapped zigzag with uneven panels stays inside its covers, and clear of the spine" {
  fold = Fold { style: :wrapped, panels: 8 }
  edges = trace_edge(fold, standard_widths(fold, :tabloid, :uncoated_card), 1.0)
  from_spine = edges.map(edge => ((edge.to.x - edges[0].to.x) / 25.4).to_fixed(4))
  expect from_spine
    == ["0.0000", "2.2500", "0.1250", "2.2500", "0.1875", "2.2500", "0.1875", "2.2500"]
}

// Whether the ends of `other` are on opposite sides of the line through `edge`.
fn straddles(edge: PanelEdge, other: PanelEdge) -> Bool {
  (dx, dy) = (edge.to.x - edge.from.x, edge.to.y - edge.from.y)
  sides = [other.from, other.to].map(end => dx * (end.y - edge.from.y) - dy * (end.x - edge.from.x))
  sides[0] * sides[1] < -0.000001
}

fn expect_no_crossing(fold: Fold, widths: [F64]) {
  for percent in 0..=100 {
    edges = trace_edge(fold, widths, 0.1, progress: F64(percent) / 100.0)
    expect not edges.any(one => edges.any(other => straddles(one, other) and straddles(other, one)))
  }
}

test "no panel passes through another on the way" {
  fold = each(all_folds())
  expect_no_crossing(fold, a4_widths(fold))
  for size in SheetSize.all {
    for stock in [Stock.office, :uncoated_card] {
      expect_no_crossing(fold, standard_widths(fold, size, stock))
    }
  }
}

test "a short cover gets there without crossing a panel, and leaves its strip" {
  (fold, millimeters) = (each(all_folds().filter(it => it.style != :gate)), each(1, 10, 25))
  for size in SheetSize.all {
    widths = standard_widths(fold, size, :silk, short_cover: millimeters * 1_000_000)
    expect_no_crossing(fold, widths)
    expect_folds_flat(fold, widths)
    edges = trace_edge(fold, widths, 1.0)
    (_, piece) = bounds(edges.map(it => (it.to.x - edges[0].to.x).abs()))
    rounding = if fold.has_tucks() { size.unit.ruler_mark * size.unit.tick } else { 10_000 }
    expect -0.000001 < piece - widths[0] - F64(millimeters) < F64(rounding + 1) / 1_000_000.0
  }
}
