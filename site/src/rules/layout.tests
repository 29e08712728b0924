import ./fold { PanelCount, Style }

fn widths(
  style: Style,
  panels: PanelCount,
  sheet: Ticks,
  allowance: Ticks,
  step: Step,
) -> List<Int>? {
  divide(Fold { style, panels }, sheet, allowance, step)?.widths
}

test "a letter fold has the widths that printers publish" {
  expect widths(:roll, 3, 29_700, 200, 50) == [10_000, 10_000, 9700]
  expect widths(:roll, 3, 110_000, 625, 625) == [36_875, 36_875, 36_250]
}

test "each style divides an A4 sheet, with an allowance of 2 mm" {
  expect widths(:half, 2, 29_700, 200, 50) == [14_850, 14_850]
  expect widths(:zigzag, 4, 29_700, 200, 50) == [7425, 7425, 7425, 7425]
  expect widths(:roll, 4, 29_700, 200, 50) == [7600, 7600, 7350, 7150]
  expect widths(:gate, 3, 29_700, 200, 50) == [7300, 15_100, 7300]
  expect widths(:gate, 4, 29_700, 200, 50) == [7300, 7550, 7550, 7300]
  expect widths(:parallel, 4, 29_700, 200, 50) == [7550, 7550, 7300, 7300]
  expect widths(:wrapped, 5, 29_700, 200, 50) == [6100, 6100, 5850, 5850, 5800]
}

test "what doesn't divide is never lost" {
  expect widths(:zigzag, 3, 110_000, 625, 625) == [36_667, 36_667, 36_666]
  expect widths(:roll, 3, 29_700, 200, 1) == [9967, 9967, 9766]
  expect widths(:roll, 3, 27_940, 150, 50) == [9400, 9400, 9140]
}

test "a sheet that the allowances use up is refused" {
  expect widths(:roll, 6, 14_000, 1000, 1) is none
  expect widths(:roll, 6, 14_006, 1000, 1) == [4001, 4001, 3001, 2001, 1001, 1]
  expect widths(:gate, 4, 100, 1000, 1) is none
}

// Rounding can cost up to three steps: one as the covers go up, one as an inner panel goes down,
// and one as the last panel gives back what the sheet lacks of a whole step.
test "no panel gives up much more than it has to" (
  style: Style,
  count: PanelCount,
  extra: u16,
  allowance: u8,
) {
  fold = style.with_panels(count)
  step = each(1, 50, 625)
  layout = divide(fold, 50_000 + Int(extra), allowance, step) else panic("there's room")
  for panel, width in layout.widths {
    is_open_flap = fold == Fold { style: :gate, panels: 3 } and panel != 1
    room = if is_open_flap { layout.widest() / 2 } else { layout.widest() }
    expect room - width < (fold.depth(panel) * Int(allowance).ceil_div(step) + 3) * step
  }
}
