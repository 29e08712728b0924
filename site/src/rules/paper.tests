test "the sheets have their standard sizes" {
  sizes = SheetSize.all.map(
    it => "{it.label}: {it.unit.show_size(it.unit.ticks(it.long), it.unit.ticks(it.short))}"
  )
  expect sizes == [
    "A5: 210 × 148 mm", "A4: 297 × 210 mm", "A3: 420 × 297 mm",
    "US Letter: 11 × 8.5 in", "US Legal: 14 × 8.5 in", "US Tabloid: 17 × 11 in",
  ]
}

// Printing papers are from 0.7 to 1.3 g/cm³, so a slipped digit in a thickness falls outside that.
test "each paper has the weight in its name, and a thickness that suits it" {
  stock = each(Stock.all)
  expect stock.label.contains(" {stock.grammage} gsm")
  expect 7 * stock.thickness <= 10_000 * stock.grammage <= 13 * stock.thickness
}
