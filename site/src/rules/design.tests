test "a field takes just the range that it names" (unit: Unit, measure: Measure) {
  var design = Design { unit }
  (least, most) = measure.limits(unit)
  for ticks in [least, most] {
    design.enter(measure, ticks * unit.tick)
    expect design.ticks(measure) == ticks
  }

  expect design.enter(measure, (most + 1) * unit.tick) fails OutOfRange {}
  if least > 0 {
    expect design.enter(measure, (least - 1) * unit.tick) fails OutOfRange {}
  }
}

test "thicker paper gets a larger allowance, unless one was entered" {
  var design = Design {}
  expect design.ticks(:allowance) == 150
  design.choose_stock(:uncoated_card)
  expect design.ticks(:allowance) == 250
  design.unit = :inches
  expect design.ticks(:allowance) == 1250
  design.enter(:allowance, inch / 10)
  design.choose_stock(:office)
  expect design.ticks(:allowance) == 1000
}

fn margins(design: Design) -> List<Text> {
  [Measure.bleed, :safe_margin, :clearance].map(it => design.unit.show(design.ticks(it)))
}

test "a margin that's cleared takes its unit's usual figure" {
  var design = Design { bleed: 0, safe_margin: 0, clearance: millimeter }
  expect margins(design) == ["0 mm", "0 mm", "1 mm"]
  for measure in [Measure.bleed, :safe_margin, :clearance] { design.enter(measure, none) }
  expect margins(design) == ["3 mm", "5 mm", "3 mm"]
  design.unit = :inches
  expect margins(design) == ["0.125 in", "0.25 in", "0.125 in"]
}

test "a turned sheet is still a standard size, and stays turned" {
  var design = Design {}
  design.turn_sheet()
  expect design.sheet_size() == SheetSize.a4
  design.choose_sheet_size(:letter)
  expect (design.ticks(:width), design.ticks(:height)) == (85_000, 110_000)
  design.enter(:width, 9 * inch)
  expect design.sheet_size() is none
}

test "a short cover is rounded up, both in its field and in use" {
  design = Design { unit: :inches, short_cover: 10 * millimeter, bleed: 10 * millimeter }
  expect (design.short_cover_in_use(), design.ticks(:bleed)) == (3938, 3937)
  expect Measure.short_cover.number(:inches, 10 * millimeter) == "0.3938"
}
