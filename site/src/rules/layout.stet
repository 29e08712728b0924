// Divides a trimmed sheet into panels.
import ./fold { Fold, PanelIndex, full_cover, wraps_around }
import ./length { Ticks }

pub type Step = Int where 1 <= it <= 10_000

// Only this module can make a Layout, so every one that's drawn keeps these rules.
pub type Layout {
  pub readonly fold: Fold,
  pub readonly sheet: Ticks,
  pub readonly allowance: Ticks,
  // This is what was asked for. Rounding may leave a wider strip.
  pub readonly short_cover: Ticks,
  pub readonly widths: List<Int>,
}
  claim @widths.size == @fold.panels
  claim every width in @widths { width > 0 }
  // The widths add up exactly to the trimmed sheet.
  claim @widths.sum() == @sheet
  // A panel that tucks inside another is narrower by at least the allowance.
  claim tucks_are_narrower(@fold, @widths, @allowance)
  // A short cover is narrower than panel B by at least what was asked for.
  claim if @short_cover > 0 {
    @fold.style != :gate and @widths[0] + @short_cover <= @widths[1]
  }
  // From the full panel on, none is wider than the one before, so none can fold out past it.
  claim never_widens(@widths, full_panel(@fold, @short_cover))
  // Panels that don't tuck in or stop short are equal, apart from a tick that wouldn't divide.
  claim every panel in 0..@widths.size {
    if @fold.depth(panel) == 0 and (panel > 0 or @short_cover == 0) {
      @widths[panel] >= @widths[full_panel(@fold, @short_cover)] - 1
    }
  }
  // A gate's flaps match, and each stops at least an allowance short of the middle.
  claim if @fold.style == :gate {
    @widths[0] == @widths[@widths.size - 1] and 4 * @widths[0] + 2 * @allowance <= @sheet
  }

// The panel that spans the whole folded piece.
pub spec fn full_panel(fold: Fold, short_cover: Int) -> Int {
  if short_cover > 0 { 1 } else { full_cover(fold) }
}

spec fn tucks_are_narrower(fold: Fold, widths: [Int], allowance: Int) -> Bool {
  every inner in 0..widths.size {
    every outer in 0..widths.size {
      if fold.tucks_inside(inner, outer) { widths[inner] + allowance <= widths[outer] }
    }
  }
}

spec fn never_widens(widths: [Int], from: Int) -> Bool {
  every panel in 1..widths.size { panel <= from or widths[panel] <= widths[panel - 1] }
}

// The sheet that would leave the innermost panel two ticks wide. Each other panel is wider by an
// allowance for each level that it's farther out, as in 2 + 2 + 1 for a roll of four.
pub spec fn narrowest_sheet(fold: Fold, allowance: Int) -> Int {
  2 * fold.panels + match fold.style {
    :half | :zigzag => 0
    :gate | :parallel | :wrapped => 2 * allowance
    :roll => match fold.panels {
      3 => 2 * allowance
      4 => 5 * allowance
      5 => 9 * allowance
      else => 14 * allowance
    }
  }
}

// What a short cover adds to that. B is wider by all of it, and a zigzag's later panels by all but
// a tick.
pub spec fn room_for_strip(fold: Fold, short_cover: Int) -> Int {
  short_cover + if fold.style == :zigzag { (fold.panels - 2) * max(short_cover - 1, 0) } else { 0 }
}

// No way of dividing a narrower sheet keeps the rules and gives every panel two ticks.
pub proof fn none_is_narrower(layout: Layout) {
  require every width in layout.widths { width >= 2 }
  claim layout.sheet
    >= narrowest_sheet(layout.fold, layout.allowance)
      + room_for_strip(layout.fold, layout.short_cover)
}

// Where panels tuck in, they're made whole multiples of `step` as far as the sheet allows. Returns
// none if the allowances or the short cover would leave nothing of some panel.
pub fn divide(
  fold: Fold,
  sheet: Ticks,
  allowance: Ticks,
  step: Step,
  short_cover: Ticks = 0,
) -> Layout? {
  require short_cover == 0 or fold.style.takes_short_cover()
  claim if result is some(made) {
    made.fold == fold
      and made.sheet == sheet
      and made.allowance == allowance
      and made.short_cover == short_cover
  }

  // Rounding widens a strip by no more than a step.
  claim if result is some(made) and made.strip() is some(strip) { strip <= short_cover + step }

  spec rest = sheet - room_for_strip(fold, short_cover)
  claim if rest >= narrowest_sheet(fold, allowance) { result is not none }

  divide_in_steps(fold, sheet, allowance, step, short_cover)
    else divide_in_steps(fold, sheet, allowance, 1, short_cover)
}

fn divide_in_steps(
  fold: Fold,
  sheet: Ticks,
  allowance: Ticks,
  step: Step,
  short_cover: Ticks,
) -> Layout? {
  require short_cover == 0 or fold.style.takes_short_cover()

  widths = match fold.style {
    :half | :zigzag => even_widths(fold, sheet, short_cover)
    :gate => gate_widths(fold, sheet, allowance, step)
    :roll | :parallel | :wrapped => try tucked_widths(fold, sheet, allowance, step, short_cover)
  }

  if widths.any(width => width <= 0) { return none }
  Layout { fold, sheet, allowance, short_cover, widths }
}

// A short cover gets none of what doesn't divide, which would take a tick off its strip.
fn even_widths(fold: Fold, sheet: Ticks, short_cover: Ticks) -> List<Int> {
  if short_cover == 0 { return share_evenly(sheet, fold.panels) }
  cover = (sheet + short_cover) / fold.panels - short_cover
  [cover] + share_evenly(sheet - cover, fold.panels - 1)
}

// The first shares get whatever doesn't divide, so that no panel is wider than the one before.
fn share_evenly(total: Int, count: Int) -> List<Int> {
  List.filled_by(count, index => share(total, count, index))
}

fn share(total: Int, count: Int, index: Int) -> Int {
  total.floor_div(count) + if index < total.floor_mod(count) { 1 } else { 0 }
}

fn gate_widths(fold: Fold, sheet: Ticks, allowance: Ticks, step: Step) -> List<Int> {
  flap = (sheet - 2 * allowance).floor_div(4).floor_div(step) * step
  middle = sheet - 2 * flap
  if fold.panels == 3 { return [flap, middle, flap] }
  [flap, share(middle, 2, 0), share(middle, 2, 1), flap]
}

// The strip is set aside, and then given to B alone. That leaves whatever tucks in narrower than
// both covers, including the short one.
fn tucked_widths(
  fold: Fold,
  sheet: Ticks,
  allowance: Ticks,
  step: Step,
  short_cover: Ticks,
) -> List<Int>? {
  require fold.style is :roll | :parallel | :wrapped

  strip = short_cover.ceil_div(step) * step
  if strip > sheet { return none }
  var widths = stepped_widths(fold, sheet - strip, allowance, step)
  widths[1] += strip
  widths
}

// Divides a sheet that's rounded up to whole steps, and takes the excess off the innermost panel,
// which is always safe to narrow.
fn stepped_widths(fold: Fold, sheet: Ticks, allowance: Ticks, step: Step) -> List<Int> {
  require fold.style is :roll | :parallel | :wrapped
  claim result.size == fold.panels and result.sum() == sheet
  claim tucks_are_narrower(fold, result, allowance)
  claim result[0] == result[1] and never_widens(result, 0)

  // No panel vanishes if the sheet is wide enough when it and the allowance are counted in steps.
  claim if sheet.ceil_div(step) >= narrowest_sheet(fold, allowance.ceil_div(step)) {
    every width in result { width > 0 }
  }

  // This bound is only here so that adding a strip can't overflow.
  claim result[1] <= sheet + 4 * (allowance + step)

  sheet_steps = sheet.ceil_div(step)
  in_steps = nested_widths(fold, sheet_steps, allowance.ceil_div(step))
  var widths = in_steps.map(steps => steps * step)
  widths[fold.panels - 1] -= sheet_steps * step - sheet
  widths
}

// Two equal covers, and then the panels that go inside them.
fn nested_widths(fold: Fold, sheet: Ticks, allowance: Ticks) -> List<Int> {
  require fold.style is :roll | :parallel | :wrapped
  claim result.size == fold.panels and result.sum() == sheet
  claim tucks_are_narrower(fold, result, allowance)
  claim result[0] == result[1] and never_widens(result, 0)
  claim result[1] <= sheet + 3 * allowance
  claim if sheet >= narrowest_sheet(fold, allowance) {
    every width in result { width > 0 }
  }

  inner_count = fold.panels - 2
  narrowings = List.filled_by(fold.panels, panel => fold.depth(panel) * allowance)
  full_width = sheet + narrowings.sum()
  cover = full_width.ceil_div(fold.panels)
  List.filled_by(fold.panels, panel => {
    if panel < 2 { return cover }
    share(full_width - 2 * cover, inner_count, panel - 2) - narrowings[panel]
  })
}

// The width of the folded piece.
pub fn Layout.widest(self) -> Int {
  claim @widths.has(result) and every width in @widths { width <= result }

  @widths.max() else panic("a layout has at least two panels")
}

// The width of the strip that shows beside a short cover, or none if one wasn't asked for.
pub fn Layout.strip(self) -> Int? {
  claim if result is some(width) { width >= @short_cover > 0 } else { @short_cover == 0 }

  if @short_cover > 0 { @widths[1] - @widths[0] } else { none }
}

// The harm to rule out: no panel jams against a crease that's folded around it.
pub proof fn nothing_buckles(layout: Layout, crease: PanelIndex, panel: PanelIndex) {
  require crease < layout.fold.panels - 1 and panel < layout.fold.panels
  require wraps_around(layout.fold, crease, panel)
  claim layout.widths[panel] + layout.allowance <= layout.widths[crease]
  claim layout.widths[panel] + layout.allowance <= layout.widths[crease + 1]
}
