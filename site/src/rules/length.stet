// Lengths as they're kept, typed and shown.
//
// A design keeps its lengths in nanometers, so that switching units never makes them drift. It's
// worked out in ticks, where a tick is the last digit that the page shows: 0.01 mm or 0.0001 in.
// Nothing is rounded on its way to the screen, so figures that add up here add up there too.
// The paper's thickness stays in nanometers, since its error would be repeated in every layer.
import json { Json }

pub const millimeter = 1_000_000
pub const inch = 25_400_000

pub type Nanometers = Int where 0 <= it <= 10_000 * millimeter
pub type Ticks = Int where 0 <= it <= 4_000_000

// A ruler's marks are half a millimeter or a sixteenth of an inch apart.
pub table Unit | symbol: Str | tick: Int | places: Int | ticks_in_one: Int | ruler_mark: Int {
  millimeters  | "mm"        | 10_000    | 2           | 100               | 50
  inches       | "in"        | 2540      | 4           | 10_000            | 625
}

pub Unit is Json

// Rounds a length to the nearest tick.
pub fn Unit.ticks(self, length: Nanometers) -> Ticks {
  claim 2 * (result * @tick - length).abs() <= @tick

  (length + @tick / 2) / @tick
}

// Writes every digit of a length, without trailing zeros.
pub fn Unit.number(self, ticks: Int) -> Text { with_point(ticks, @places) }

// Paper is sold by the micron, so in millimeters its thickness gets a third decimal.
pub fn Unit.thickness_number(self, thickness: Nanometers) -> Text {
  match self {
    :millimeters => with_point((thickness + 500) / 1000, 3)
    :inches => @number(@ticks(thickness))
  }
}

fn with_point(digits: Int, places: Int) -> Text {
  sign = if digits < 0 { "−" } else { "" }
  one = 10.pow(places)
  whole = digits.abs() / one
  var decimals = (digits.abs() % one).zero_pad(places)
  while decimals.ends_with("0") { decimals.truncate(decimals.size - 1) }
  if decimals.is_empty() { "{sign}{whole}" } else { "{sign}{whole}.{decimals}" }
}

pub fn Unit.show(self, ticks: Int) -> Text { "{@number(ticks)} {@symbol}" }

pub fn Unit.show_size(self, width: Int, height: Int) -> Text {
  "{@number(width)} × {@show(height)}"
}

// Reads "8.5", "8,5", "8 1/2" or "1/16". A unit at the end, as in "210 mm", overrides this one.
pub fn Unit.parse(self, typed: Str) -> Nanometers? {
  text = typed.trim().lower_ascii()
  if text.strip_suffix("mm") is some(number) { return parse_amount(number, millimeter) }
  if text.strip_suffix("cm") is some(number) { return parse_amount(number, 10 * millimeter) }
  if text.strip_suffix("in") is some(number) { return parse_amount(number, inch) }
  if text.strip_suffix("\"") is some(number) { return parse_amount(number, inch) }
  parse_amount(text, @tick * @ticks_in_one)
}

fn parse_amount(text: Str, one: Int) -> Nanometers? {
  amount = try if text.has('/') { parse_fraction(text.trim()) } else { parse_decimal(text.trim()) }
  Nanometers.of(try (amount * F64(one)).round().to_int())
}

fn parse_decimal(text: Str) -> F64? {
  if not text.bytes.all(c => c is '0'..='9' | '.' | ',') { return none }
  text.replace(",", ".").to_float()
}

fn parse_fraction(text: Str) -> F64? {
  (before, some(below)) = text.cut('/') else return none
  denominator = try below.parse_digits(10)
  if denominator == 0 { return none }
  (whole, above) = match before.words().list() {
    [numerator] => ("0", numerator)
    [units, numerator] => (units, numerator)
    else => return none
  }

  F64(try whole.parse_digits(10)) + F64(try above.parse_digits(10)) / F64(denominator)
}
