pub fn plan_of(design: Design) -> Plan { work_out(design) else panic("the sheet is too narrow") }

test "an A4 letter fold has bleed all round, and a margin inside each panel" {
  plan = plan_of(Design {})
  expect plan.layout.widths == [9950, 9950, 9800]
  expect plan.bleed_area() == Area { left: -300, top: -300, width: 30_300, height: 21_600 }
  safe = plan.safe_area(faces.span(plan.layout, :inside, 2))
  expect safe == Area { left: 20_400, top: 500, width: 8800, height: 20_000 }
}

test "the widths add up as they're shown, for any design" (design: Design) {
  plan = work_out(design) else return
  shown = plan.layout.widths.map(width => plan.unit.parse(plan.unit.show(width)) else 0)
  expect plan.unit.parse(plan.unit.show(design.ticks(:width))) == shown.sum()
}
