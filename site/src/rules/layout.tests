import ./fold { PanelCount, Style }

fn widths(
  style: Style,
  panels: PanelCount,
  sheet: Ticks,
  allowance: Ticks,
  step: Step,
  short_cover: Ticks = 0,
) -> List<Int>? {
  divide(Fold { style, panels }, sheet, allowance, step, short_cover: short_cover)?.widths
}

test "a letter fold has the widths that printers publish" {
  expect widths(:roll, 3, 29_700, 200, 50) == [10_000, 10_000, 9700]
  expect widths(:roll, 3, 110_000, 625, 625) == [36_875, 36_875, 36_250]
}

test "each style divides an A4 sheet, with an allowance of 2 mm" {
  expect widths(:half, 2, 29_700, 200, 50) == [14_850, 14_850]
  expect widths(:zigzag, 4, 29_700, 200, 50) == [7425, 7425, 7425, 7425]
  expect widths(:roll, 4, 29_700, 200, 50) == [7600, 7600, 7350, 7150]
  expect widths(:gate, 3, 29_700, 200, 50) == [7300, 15_100, 7300]
  expect widths(:gate, 4, 29_700, 200, 50) == [7300, 7550, 7550, 7300]
  expect widths(:parallel, 4, 29_700, 200, 50) == [7550, 7550, 7300, 7300]
  expect widths(:wrapped, 5, 29_700, 200, 50) == [6100, 6100, 5850, 5850, 5800]
}

test "what doesn't divide is never lost" {
  expect widths(:zigzag, 3, 110_000, 625, 625) == [36_667, 36_667, 36_666]
  expect widths(:roll, 3, 29_700, 200, 1) == [9967, 9967, 9766]
  expect widths(:roll, 3, 27_940, 150, 50) == [9400, 9400, 9140]
}

test "a sheet that the allowances use up is refused" {
  expect widths(:roll, 6, 14_000, 1000, 1) is none
  expect widths(:roll, 6, 14_006, 1000, 1) == [4001, 4001, 3001, 2001, 1001, 1]
  expect widths(:gate, 4, 100, 1000, 1) is none
}

// Rounding can cost up to three steps: one as the covers go up, one as an inner panel goes down,
// and one as the last panel gives back what the sheet lacks of a whole step.
test "no panel gives up much more than it has to" (
  style: Style,
  count: PanelCount,
  extra: u16,
  allowance: u8,
) {
  fold = style.with_panels(count)
  step = each(1, 50, 625)
  layout = divide(fold, 50_000 + Int(extra), allowance, step) else panic("there's room")
  for panel, width in layout.widths {
    is_open_flap = fold == Fold { style: :gate, panels: 3 } and panel != 1
    room = if is_open_flap { layout.widest() / 2 } else { layout.widest() }
    expect room - width < (fold.depth(panel) * Int(allowance).ceil_div(step) + 3) * step
  }
}

test "a short cover is narrower than B, and what doesn't divide never narrows the strip" {
  expect widths(:half, 2, 29_700, 150, 50, short_cover: 1000) == [14_350, 15_350]
  expect widths(:half, 2, 29_700, 150, 50, short_cover: 1001) == [14_349, 15_351]
  expect widths(:zigzag, 3, 29_700, 150, 50, short_cover: 1200) == [9100, 10_300, 10_300]
  expect widths(:zigzag, 3, 29_700, 150, 50, short_cover: 1000) == [9233, 10_234, 10_233]
  expect widths(:zigzag, 3, 29_700, 150, 50, short_cover: 1100) == [9166, 10_267, 10_267]
}

test "what tucks in is narrower than a short cover too" {
  expect widths(:roll, 3, 29_700, 150, 50, short_cover: 1000) == [9650, 10_650, 9400]
  expect widths(:roll, 4, 29_700, 200, 50, short_cover: 1100) == [7300, 8400, 7100, 6900]
  expect widths(:parallel, 4, 29_700, 200, 50, short_cover: 900) == [7300, 8200, 7100, 7100]
  expect widths(:wrapped, 5, 29_700, 200, 50, short_cover: 800) == [5900, 6700, 5700, 5700, 5700]
}

test "a strip goes up to the ruler's next mark, if the panels are rounded and there's room" {
  expect widths(:roll, 3, 29_700, 150, 50, short_cover: 1001) == [9600, 10_650, 9450]
  expect widths(:roll, 3, 29_700, 150, 1, short_cover: 1001) == [9617, 10_618, 9465]
  expect widths(:roll, 3, 5080, 1270, 50, short_cover: 2501) == [1283, 3784, 13]
}

test "a sheet that the short cover uses up is refused" {
  expect widths(:zigzag, 4, 7504, 150, 50, short_cover: 2500) == [1, 2501, 2501, 2501]
  expect widths(:zigzag, 4, 7500, 150, 50, short_cover: 2500) is none
  expect widths(:roll, 3, 5080, 1270, 50, short_cover: 2540) is none
  expect widths(:roll, 3, 100, 1, 50, short_cover: 2540) is none
}
