// The folded flyers in their envelope, and what the whole thing weighs.
import ./design { Copies, Design }
import ./envelope { Envelope, Fit, Piece, goes_in, reports_gaps, try_fit }
import ./length { Ticks, Unit }
import ./paper { Side }
import ./plan { Plan, work_out }
import ./postage { Item }

// An envelope is taken to be of 90 gsm paper, and 2.3 times its own size with its flap and seams.
const envelope_grammage = 207

// That paper is four layers deep where the seams cross.
const envelope_thickness = 450_000

// Weights are in tenths of a gram, and each is rounded up.
pub data Mailing {
  unit: Unit,
  // This is none for a custom size.
  envelope: Envelope?,
  long: Side,
  short: Side,
  copies: Copies,
  // This is exact, in nanometers. The piece's thickness is rounded up from it.
  flyers_thickness: Size,
  piece: Piece,
  clearance: Ticks,
  fit: Fit,
  flyers_weight: Size,
  envelope_weight: Size,
}

pub fn pack(design: Design, plan: Plan) -> Mailing {
  // The harm to rule out: buying envelopes that passed, and finding that some panel won't go in.
  spec needed = result.piece.thickness + design.ticks(:clearance)
  claim if result.fit.passes() {
    every width in plan.layout.widths { width + needed <= result.fit.across.room }
  }

  claim if result.fit.passes() {
    every row in plan.cross.rows() { plan.row_height(row) + needed <= result.fit.along.room }
  }

  // The opposite harm: being left with one that doesn't fit, when another in the list does.
  claim if design.envelope == :smallest and not result.fit.passes() {
    every size: Envelope {
      not is_large_enough(size, result.piece, plan.unit, result.clearance)
    }
  }

  // It tries the envelope that was chosen or typed.
  claim match design.envelope {
    :smallest =>
      result.envelope is some(size) and is_best(size, result.piece, plan.unit, result.clearance)
    :standard(size) => result.envelope == size
    :custom => result.envelope is none
  }

  claim if result.envelope is some(size) {
    result.long == size.long and result.short == size.short
  } else {
    result.long == max(design.envelope_width, design.envelope_height)
      and result.short == min(design.envelope_width, design.envelope_height)
  }

  // What it tries there is all of the flyers, folded and stacked.
  claim result.unit == plan.unit and result.copies == design.copies
  claim result.piece.width == plan.layout.widest() and result.piece.height == plan.folded_height()
  claim result.flyers_thickness == design.thickness * plan.folding().layers() * design.copies
  claim 0 <= result.piece.thickness * plan.unit.tick - result.flyers_thickness < plan.unit.tick

  // That envelope passes if, and only if, they have clearance in both directions.
  claim result.fit.passes()
    == goes_in(result.piece, result.fit.long_side(), result.fit.short_side(), result.clearance)
  claim reports_gaps(result.fit, result.piece, result.clearance)
  claim result.clearance > 0 and result.clearance == design.ticks(:clearance)
  claim result.fit.long_side() == plan.unit.ticks(result.long)
  claim result.fit.short_side() == plan.unit.ticks(result.short)

  // Rounding never makes a letter look lighter than its paper is.
  claim is_not_under(
    result.flyers_weight,
    design.width * design.height,
    design.grammage * design.copies,
  )
  claim is_not_under(result.envelope_weight, result.long * result.short, envelope_grammage)

  (unit, clearance) = (plan.unit, design.ticks(:clearance))
  flyers_thickness = design.thickness * plan.folding().layers() * design.copies
  piece = Piece {
    width: plan.layout.widest(),
    height: plan.folded_height(),
    thickness: flyers_thickness.ceil_div(unit.tick),
  }

  chosen: Envelope? = match design.envelope {
    :smallest => smallest_for(piece, unit, clearance)
    :standard(size) => size
    :custom => none
  }

  long = chosen?.long else max(design.envelope_width, design.envelope_height)
  short = chosen?.short else min(design.envelope_width, design.envelope_height)
  Mailing {
    unit,
    envelope: chosen,
    long,
    short,
    copies: design.copies,
    flyers_thickness,
    piece,
    clearance,
    fit: try_fit(piece, unit.ticks(long), unit.ticks(short), clearance),
    flyers_weight: weigh(design.width, design.height, design.grammage * design.copies),
    envelope_weight: weigh(long, short, envelope_grammage),
  }
}

// These claims go by the paper's thickness as it was typed, so none of it can be rounded away.
pub proof fn never_understates(design: Design, plan: Plan) {
  require work_out(design) == plan

  spec mailing = pack(design, plan)
  spec paper = design.thickness * design.folding().layers() * design.copies

  // An envelope that passes has its clearance around all of the paper.
  spec tick = design.unit.tick
  claim if mailing.fit.passes() {
    (plan.layout.widest() + mailing.clearance) * tick + paper <= mailing.fit.across.room * tick
      and (plan.folded_height() + mailing.clearance) * tick + paper <= mailing.fit.along.room * tick
  }

  // Postage is looked up for that envelope, with all of the paper in it.
  spec posted = mailing.as_posted()
  claim posted.thickness == paper + envelope_thickness
  claim posted.long == mailing.long and posted.short == mailing.short
  claim posted.weight == mailing.flyers_weight + mailing.envelope_weight
}

// A square meter is 10^18 square nanometers, and a weight is in tenths of a gram.
spec fn is_not_under(weight: Int, square_nanometers: Int, grammage: Int) -> Bool {
  weight * 100_000_000_000_000_000 >= square_nanometers * grammage
}

fn weigh(width: Side, height: Side, grammage: Size) -> Int {
  claim is_not_under(result, width * height, grammage)

  square_microns = width.ceil_div(1000) * height.ceil_div(1000)
  (square_microns * grammage).ceil_div(100_000_000_000)
}

spec fn area(size: Envelope) -> Int { size.long * size.short }

// The envelopes that are sold where this unit is used, from the smallest to the largest.
pub fn envelopes_in(unit: Unit) -> List<Envelope> {
  claim every size: Envelope { result.has(size) == (size.unit == unit) }
  claim every later in 0..result.size {
    every earlier in 0..later { area(result[earlier]) <= area(result[later]) }
  }

  Envelope.all.filter(it => it.unit == unit).sorted_by(it => it.long * it.short)
}

spec fn is_large_enough(size: Envelope, piece: Piece, unit: Unit, clearance: Int) -> Bool {
  goes_in(piece, unit.ticks(size.long), unit.ticks(size.short), clearance)
}

pub fn fit_in(size: Envelope, piece: Piece, unit: Unit, clearance: Ticks) -> Fit {
  claim result.passes() == is_large_enough(size, piece, unit, clearance)

  try_fit(piece, unit.ticks(size.long), unit.ticks(size.short), clearance)
}

// The unit's own sizes are the easier to buy, so they come first. After that, smaller is better.
spec fn is_as_good(one: Envelope, other: Envelope, unit: Unit) -> Bool {
  if one.unit == other.unit { area(one) <= area(other) } else { one.unit == unit }
}

// `chosen` passes if any size does, and no better one passes. If none passes, it's the unit's
// largest, so that the page can show how far off that is.
spec fn is_best(chosen: Envelope, piece: Piece, unit: Unit, clearance: Int) -> Bool {
  passes = is_large_enough(chosen, piece, unit, clearance)
  every other: Envelope {
    if is_large_enough(other, piece, unit, clearance) {
      passes and is_as_good(chosen, other, unit)
    } else if not passes {
      chosen.unit == unit and (other.unit != unit or area(chosen) >= area(other))
    }
  }
}

fn smallest_for(piece: Piece, unit: Unit, clearance: Ticks) -> Envelope {
  claim is_best(result, piece, unit, clearance)

  own = envelopes_in(unit)
  other_unit = if unit == :inches { Unit.millimeters } else { Unit.inches }
  smallest_sold_in(unit, piece, unit, clearance)
    else smallest_sold_in(other_unit, piece, unit, clearance)
    else own[own.size - 1]
}

fn smallest_sold_in(sold_in: Unit, piece: Piece, unit: Unit, clearance: Ticks) -> Envelope? {
  claim if result is some(size) {
    size.unit == sold_in and is_large_enough(size, piece, unit, clearance)
  }

  claim every other: Envelope {
    if other.unit == sold_in and is_large_enough(other, piece, unit, clearance) {
      result is some(size) and area(size) <= area(other)
    }
  }

  envelopes_in(sold_in).first_where(size => fit_in(size, piece, unit, clearance).passes())
}

pub fn Mailing.envelope_name(self) -> Str { @envelope?.label else "Custom" }
pub fn Mailing.weight(self) -> Int { @flyers_weight + @envelope_weight }

pub fn Mailing.as_posted(self) -> Item {
  thickness = @flyers_thickness + envelope_thickness
  Item { long: @long, short: @short, thickness, weight: @weight() }
}

pub fn grams(weight: Int) -> Text { "{weight / 10}.{weight % 10} g" }

// Ounces are rounded up too, so that a letter that's over a limit never looks as if it's on it.
pub fn ounces(weight: Int) -> Text {
  hundredths = (weight * 10_000_000).ceil_div(28_349_523)
  "{hundredths / 100}.{(hundredths % 100).zero_pad(2)} oz"
}

pub fn Mailing.weight_text(self) -> Text {
  if @unit == :inches { "{ounces(@weight())} ({grams(@weight())})" } else { grams(@weight()) }
}
