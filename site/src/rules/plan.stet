// A design, worked out in ticks of its unit. Every figure and drawing comes from one of these.
import ./design { Design }
import ./faces { Face, Span, creases, cross_stretches, is_upside_down, spans }
import ./folding { CrossFold, Folding, Row }
import ./layout { Layout, divide, narrowest_sheet, none_is_narrower, room_for_strip }
import ./length { Ticks, Unit, millimeter }

// Both rows of a halved sheet have the one layout, so its rules hold in each.
pub data Plan {
  unit: Unit,
  layout: Layout,
  cross: CrossFold,
  height: Ticks,
  bleed: Ticks,
  safe_margin: Ticks,
}

// Returns none if the sheet is too narrow for its panels, their allowances and any short cover.
pub fn work_out(design: Design) -> Plan? {
  claim if result is some(plan) {
    plan.layout.fold == design.fold
      and plan.cross == design.cross_fold
      and plan.layout.sheet == design.ticks(:width)
      and plan.layout.allowance == design.ticks(:allowance)
      and plan.layout.short_cover == design.short_cover_in_use()
      and plan.height == design.ticks(:height)
      and plan.bleed == design.ticks(:bleed)
      and plan.safe_margin == design.ticks(:safe_margin)
      and plan.unit == design.unit
  }

  // Nothing that can be entered makes a tucked panel as wide as the one around it.
  claim if result is some(plan) { plan.layout.allowance > 0 }

  // Most people leave the allowance blank, and then it has to make room for their paper.
  claim if result is some(plan) and design.allowance is none {
    plan.layout.allowance * design.unit.tick
      >= millimeter + design.thickness * if design.cross_fold == :halve_first { 6 } else { 3 }
  }

  // Refusing every design would keep the claims above.
  spec rest = design.ticks(:width) - room_for_strip(design.fold, design.short_cover_in_use())
  claim if rest >= narrowest_sheet(design.fold, design.ticks(:allowance)) { result is not none }

  claim never panics

  step = if design.rounds_to_ruler { design.unit.ruler_mark } else { 1 }
  Plan {
    unit: design.unit,
    layout: try divide(
      design.fold,
      design.ticks(:width),
      design.ticks(:allowance),
      step,
      short_cover: design.short_cover_in_use(),
    ),
    cross: design.cross_fold,
    height: design.ticks(:height),
    bleed: design.ticks(:bleed),
    safe_margin: design.ticks(:safe_margin),
  }
}

// A design isn't refused if its sheet can be divided in any way that keeps the rules. That leaves
// out a panel of a single tick, which may be spent on making the two covers equal.
pub proof fn divides_if_possible(design: Design, possible: Layout) {
  require possible.fold == design.fold and possible.sheet == design.ticks(:width)
  require possible.allowance == design.ticks(:allowance)
  require possible.short_cover == design.short_cover_in_use()
  require every width in possible.widths { width >= 2 }
  claim work_out(design) is not none

  none_is_narrower(possible)
}

// A short cover of 0, or a gate's, gives the same plan as a blank one, which has no strip.
pub proof fn flush_unless_asked(design: Design) {
  require design.fold.style == :gate or (design.short_cover else 0) == 0
  claim work_out(design) == work_out(Design { ..design, short_cover: none })
  claim if work_out(design) is some(plan) { plan.layout.strip() is none }
}

pub fn Plan.folding(self) -> Folding { Folding { fold: @layout.fold, cross: @cross } }

// How far the cross crease is from the top trimmed edge.
pub fn Plan.cross_crease_at(self) -> Int {
  require @cross.is_halved()

  @height / 2
}

// How far a row is from the top trimmed edge.
pub fn Plan.row_top(self, row: Row) -> Int {
  if row == :bottom and @cross.is_halved() { @cross_crease_at() } else { 0 }
}

pub fn Plan.row_height(self, row: Row) -> Int {
  if row == :top { @row_top(:bottom) } else { @height - @row_top(:bottom) }
}

// The rows add up exactly to the trimmed height, with no gap and no overlap.
pub proof fn rows_fill_sheet(plan: Plan) {
  claim plan.cross.rows().sum(row => plan.row_height(row)) == plan.height
  claim plan.row_top(:top) == 0 and plan.row_top(:bottom) == plan.row_height(:top)

  // They're equal, apart from an odd tick, which goes to the bottom one.
  claim if plan.cross != :uncrossed { 0 <= plan.row_height(:bottom) - plan.row_height(:top) <= 1 }
}

pub fn Plan.folded_height(self) -> Int {
  claim result == if @cross == :uncrossed { @height } else { (@height + 1) / 2 }

  @row_height(:bottom)
}

// The names of a face's upside-down panels, from left to right.
pub fn Plan.upside_down(self, face: Face) -> List<Text> {
  @cross.rows().flat_map(row => {
    turned = spans(@layout, face).filter(it => is_upside_down(@folding(), face, it.panel, row))
    turned.map(it => @cross.panel_name(it.panel, row))
  })
}

// One stretch of crease on a face, measured from the top left corner of the trimmed sheet.
pub data FoldLine { left: Int, right: Int, top: Int, bottom: Int, is_valley: Bool }

// What's drawn for a face's creases, row by row and then across. A stretch that meets the trimmed
// edge runs on through the bleed.
pub fn Plan.fold_lines(self, face: Face) -> List<FoldLine> {
  var lines = List<FoldLine>()
  for row in @cross.rows() {
    top = @through_bleed(@row_top(row), @height)
    bottom = @through_bleed(@row_top(row) + @row_height(row), @height)
    for it in creases(@layout, @cross, face, row) {
      lines.push(FoldLine { left: it.at, right: it.at, top, bottom, is_valley: it.is_valley })
    }
  }

  lines + cross_stretches(@layout, @cross, face).map(it => FoldLine {
    left: @through_bleed(it.span.left, @layout.sheet),
    right: @through_bleed(it.span.right, @layout.sheet),
    top: @cross_crease_at(),
    bottom: @cross_crease_at(),
    is_valley: it.is_valley,
  })
}

fn Plan.through_bleed(self, at: Int, far_edge: Int) -> Int {
  if at == 0 { -@bleed } else if at == far_edge { far_edge + @bleed } else { at }
}

// A rectangle on a face, measured from the top left corner of the trimmed sheet.
pub data Area { left: Int, top: Int, width: Int, height: Int }

pub fn Plan.panel_area(self, span: Span, row: Row) -> Area {
  Area {
    left: span.left,
    top: @row_top(row),
    width: span.right - span.left,
    height: @row_height(row),
  }
}

pub fn Plan.trim_area(self) -> Area {
  Area { left: 0, top: 0, width: @layout.sheet, height: @height }
}

pub fn Plan.bleed_area(self) -> Area {
  // It reaches past each of the four trimmed edges by the bleed.
  claim result.left == -@bleed and result.left + result.width == @layout.sheet + @bleed
  claim result.top == -@bleed and result.top + result.height == @height + @bleed

  @trim_area().inset(-@bleed)
}

// Where text is clear of the knife and the creases. It's none if the margins leave no room.
pub fn Plan.safe_area(self, span: Span, row: Row) -> Area? {
  claim (result is none) == (min(span.right - span.left, @row_height(row)) <= 2 * @safe_margin)
  claim if result is some(area) {
    area.left == span.left + @safe_margin
      and area.left + area.width == span.right - @safe_margin
      and area.top == @row_top(row) + @safe_margin
      and area.top + area.height == @row_top(row) + @row_height(row) - @safe_margin
  }

  safe = @panel_area(span, row).inset(@safe_margin)
  if safe.width > 0 and safe.height > 0 { safe } else { none }
}

fn Area.inset(self, margin: Int) -> Area {
  Area {
    left: @left + margin,
    top: @top + margin,
    width: @width - 2 * margin,
    height: @height - 2 * margin,
  }
}
