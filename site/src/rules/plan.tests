pub fn plan_of(design: Design) -> Plan { work_out(design) else panic("the sheet is too narrow") }

test "an A4 letter fold has bleed all round, and a margin inside each panel" {
  plan = plan_of(Design {})
  expect plan.layout.widths == [9950, 9950, 9800]
  expect plan.bleed_area() == Area { left: -300, top: -300, width: 30_300, height: 21_600 }
  safe = plan.safe_area(faces.span(plan.layout, :inside, 2), :bottom)
  expect safe == Area { left: 20_400, top: 500, width: 8800, height: 20_000 }
}

test "the widths add up as they're shown, for any design" (design: Design) {
  plan = work_out(design) else return
  shown = plan.layout.widths.map(width => plan.unit.parse(plan.unit.show(width)) else 0)
  expect plan.unit.parse(plan.unit.show(design.ticks(:width))) == shown.sum()
}

test "rows aren't rounded to the ruler, and the bottom one gets the odd tick" {
  design = Design { height: 297_010_000, cross_fold: each(CrossFold.halve_first, :halve_last) }
  metric = plan_of(design)
  expect Row.all.map(row => metric.row_height(row)) == [14_850, 14_851]
  imperial = plan_of(Design { ..design, unit: :inches })
  expect Row.all.map(row => imperial.row_height(row)) == [58_466, 58_467]
}
