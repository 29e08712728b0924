// Everything that a person enters.
import json { Json }

import ./envelope { Envelope }
import ./fold { Fold }
import ./folding { CrossFold, Folding }
import ./length { Nanometers, Ticks, Unit, inch, millimeter }
import ./paper { Grammage, SheetSize, Side, Stock, Thickness }
import ./postage { Carrier }

pub type Margin = Int where 0 <= it <= inch
pub type Leeway = Int where inch / 100 <= it <= inch / 2
pub type Copies = Int where 1 <= it <= 20
pub type EnvelopeChoice = smallest | standard(Envelope) | custom

// A length that's none has been left blank, and follows the paper and the unit.
pub data Design {
  unit: Unit = :millimeters,
  width: Side = SheetSize.a4.long,
  height: Side = SheetSize.a4.short,
  thickness: Thickness = Stock.silk.thickness,
  grammage: Grammage = Stock.silk.grammage,
  fold: Fold = Fold { style: :roll, panels: 3 },
  cross_fold: CrossFold = :uncrossed,
  short_cover: Margin? = none,
  rounds_to_ruler: Bool = true,
  allowance: Leeway? = none,
  bleed: Margin? = none,
  safe_margin: Margin? = none,
  envelope: EnvelopeChoice = :smallest,
  // These two are the size of a custom envelope.
  envelope_width: Side = Envelope.dl.long,
  envelope_height: Side = Envelope.dl.short,
  clearance: Leeway? = none,
  copies: Copies = 1,
  carrier: Carrier = :royal_mail,
}

pub EnvelopeChoice is Json
pub Design is Json

pub fn Design.folding(self) -> Folding { Folding { fold: @fold, cross: @cross_fold } }

// The lengths that can be typed, and the limits to tell someone who goes outside them.
pub table Measure | label: Str        | least: Nanometers | most: Nanometers {
  width           | "Width"           | 2 * inch          | 60 * inch
  height          | "Height"          | 2 * inch          | 60 * inch
  thickness       | "Thickness"       | inch / 1000       | inch / 20
  allowance       | "Tuck allowance"  | inch / 100        | inch / 2
  short_cover     | "Short cover"     | 0                 | inch
  bleed           | "Bleed"           | 0                 | inch
  safe_margin     | "Safe margin"     | 0                 | inch
  envelope_width  | "Envelope width"  | 2 * inch          | 60 * inch
  envelope_height | "Envelope height" | 2 * inch          | 60 * inch
  clearance       | "Clearance"       | inch / 100        | inch / 2
}

// The limits are rounded inward, so that both can be typed as they're shown.
pub fn Measure.limits(self, unit: Unit) -> (Int, Int) {
  (@least.ceil_div(unit.tick), @most / unit.tick)
}

// A short cover is rounded up, since its strip may never be less than was asked for.
fn Measure.ticks(self, unit: Unit, length: Nanometers) -> Ticks {
  if self == :short_cover { length.ceil_div(unit.tick) } else { unit.ticks(length) }
}

// A length as this measure's field shows it.
pub fn Measure.number(self, unit: Unit, length: Nanometers) -> Text {
  if self == :thickness { unit.thickness_number(length) } else { unit.number(@ticks(unit, length)) }
}

pub fn Design.entered(self, measure: Measure) -> Nanometers? {
  match measure {
    :width => @width
    :height => @height
    :thickness => @thickness
    :allowance => try @allowance
    :short_cover => try @short_cover
    :bleed => try @bleed
    :safe_margin => try @safe_margin
    :envelope_width => @envelope_width
    :envelope_height => @envelope_height
    :clearance => try @clearance
  }
}

// What stands in for a blank, or none for a length that has to be given.
pub fn Design.usual(self, measure: Measure) -> Nanometers? {
  is_metric = @unit == :millimeters
  match measure {
    :width | :height | :thickness | :envelope_width | :envelope_height => none
    :allowance => @suggested_allowance()
    :short_cover => 0
    :bleed | :clearance => if is_metric { 3 * millimeter } else { inch / 8 }
    :safe_margin => if is_metric { 5 * millimeter } else { inch / 4 }
  }
}

// A rule of thumb: a millimeter for the folding machine's drift, and three thicknesses for the
// paper that goes round the bend, rounded up to a mark on the ruler. A sheet that's halved first
// goes round it double.
pub fn Design.suggested_allowance(self) -> Nanometers {
  claim result >= millimeter + 3 * @thickness
  claim if @cross_fold == :halve_first { result >= millimeter + 6 * @thickness }

  thicknesses = if @cross_fold == :halve_first { 6 } else { 3 }
  mark = @unit.ruler_mark * @unit.tick
  (millimeter + thicknesses * @thickness).ceil_div(mark) * mark
}

// The length in use, in ticks of the design's unit.
pub fn Design.ticks(self, measure: Measure) -> Ticks {
  // What's entered always wins over the usual figure, and is taken to the nearest tick, or for a
  // short cover to the next one up.
  claim if @entered(measure) is some(length) {
    excess = result * @unit.tick - length
    if measure == :short_cover { 0 <= excess < @unit.tick } else { 2 * excess.abs() <= @unit.tick }
  }

  claim never panics

  length = @entered(measure) else @usual(measure) else panic("a blank has a usual length")
  measure.ticks(@unit, length)
}

// A gate ignores the figure, which is kept for the next style.
pub fn Design.short_cover_in_use(self) -> Ticks {
  claim result
    == if @fold.style == :gate or @short_cover is none { 0 } else { @ticks(:short_cover) }

  if @fold.style.takes_short_cover() { @ticks(:short_cover) } else { 0 }
}

pub data OutOfRange {}

// Sets a length, or with none leaves it blank.
pub fn Design.enter(edit self, measure: Measure, length: Nanometers?) {
  claim succeeds
    == if length is some(typed) {
      measure.least <= typed <= measure.most
    } else {
      (old self).usual(measure) is not none
    }

  claim if fails { identical(self, old self) } else { @entered(measure) == length }
  claim every other: Measure {
    other == measure or @entered(other) == (old self).entered(other)
  }

  given = length else return @clear(measure)
  match measure {
    :width => @width = Side.of(given) else fail OutOfRange {}
    :height => @height = Side.of(given) else fail OutOfRange {}
    :thickness => @thickness = Thickness.of(given) else fail OutOfRange {}
    :allowance => @allowance = Leeway.of(given) else fail OutOfRange {}
    :short_cover => @short_cover = Margin.of(given) else fail OutOfRange {}
    :bleed => @bleed = Margin.of(given) else fail OutOfRange {}
    :safe_margin => @safe_margin = Margin.of(given) else fail OutOfRange {}
    :envelope_width => @envelope_width = Side.of(given) else fail OutOfRange {}
    :envelope_height => @envelope_height = Side.of(given) else fail OutOfRange {}
    :clearance => @clearance = Leeway.of(given) else fail OutOfRange {}
  }
}

fn Design.clear(edit self, measure: Measure) {
  match measure {
    :width | :height | :thickness | :envelope_width | :envelope_height => fail OutOfRange {}
    :allowance => @allowance = none
    :short_cover => @short_cover = none
    :bleed => @bleed = none
    :safe_margin => @safe_margin = none
    :clearance => @clearance = none
  }
}

// The standard size that the sheet is, whichever way round.
pub fn Design.sheet_size(self) -> SheetSize? {
  SheetSize.all.first_where(
    it => it.long == max(@width, @height) and it.short == min(@width, @height)
  )
}

// Keeps the sheet the way round that it was, and changes to the unit that the size is sold in.
pub fn Design.choose_sheet_size(edit self, size: SheetSize) {
  (@width, @height) = if @width >= @height {
    (size.long, size.short)
  } else {
    (size.short, size.long)
  }

  @unit = size.unit
}

pub fn Design.turn_sheet(edit self) { (@width, @height) = (@height, @width) }

pub fn Design.stock(self) -> Stock? {
  Stock.all.first_where(it => it.grammage == @grammage and it.thickness == @thickness)
}

pub fn Design.choose_stock(edit self, stock: Stock) {
  @grammage = stock.grammage
  @thickness = stock.thickness
}
