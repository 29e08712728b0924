import test_tabs { css, open_tab }
import ./settings { enter }

with test_tabs

test "the smallest envelope follows the fold, and a chosen one stays" {
  tab = open_tab("/")
  expect tab.texts(css(".verdict")) == ["DL fits"]
  expect tab.texts(css(".gaps p"))
    == ["Across the panels: 10.11 mm to spare.", "Along the folds: 9.61 mm to spare."]
  tab.click("Half")
  expect tab.texts(css(".verdict")) == ["C5 fits"]
  expect tab.count(css("option", text: "C4, 324 × 229 mm: fits")) == 1
  tab.type("Envelope size", "DL, 220 × 110 mm: too small")
  expect tab.texts(css(".verdict")) == ["DL doesn’t fit"]
  expect tab.texts(css(".gaps .danger")) == ["Across the panels: it needs 41.76 mm more room."]
  tab.type("Envelope size", "Smallest that fits")
  expect tab.texts(css(".verdict")) == ["C5 fits"]
}

test "in inches, a flyer that's too tall for any US envelope gets the C4 that takes it" {
  tab = open_tab("/")
  tab.click("in")
  enter(tab, "Height", "12")
  expect tab.count(css("option", text: "C4, 324 × 229 mm: fits")) == 1
  expect tab.texts(css(".verdict")) == ["C4 fits"]
}

test "an envelope that's larger than the flyer still fails without its clearance" {
  tab = open_tab("/")
  tab.type("Envelope size", "My own size")
  enter(tab, "Envelope width", "105")
  enter(tab, "Envelope height", "212")
  expect tab.texts(css(".verdict")) == ["Custom doesn’t fit"]
  expect tab.texts(css(".gaps .danger")) == ["Along the folds: it needs 1.39 mm more room."]
  enter(tab, "Clearance", "1.61")
  expect tab.texts(css(".verdict")) == ["Custom fits"]
  tab.type("Flyers in each", "3")
  expect tab.texts(css(".verdict")) == ["Custom doesn’t fit"]
  expect tab.texts(css(".end-view text"))
    == ["and 2 more", "Envelope, 105 mm", "Contents, 99.5 mm wide and 1.17 mm thick"]
}

// The 57 layers are 7.068 mm thick, and a DL is 10 mm longer than the flyer.
test "every digit of the paper's thickness counts against the clearance" {
  tab = open_tab("/")
  tab.type("Envelope size", "DL, 220 × 110 mm: fits")
  enter(tab, "Thickness", "0.124")
  tab.type("Flyers in each", "19")
  expect tab.texts(css(".verdict")) == ["DL doesn’t fit"]
  expect tab.texts(css(".gaps .danger")) == ["Along the folds: it needs 0.07 mm more room."]
}

// With 10 mm of clearance, the flyer needs 220.39 × 109.89 mm.
test "the list of sizes and the verdict's color follow the clearance" {
  tab = open_tab("/")
  enter(tab, "Clearance", "10")
  expect tab.screen().contains("An envelope passes with at least 10 mm to spare")
  expect tab.texts(css(".size option")).filter(it => it.ends_with(": fits")) == [
    "C6/5, 229 × 114 mm: fits",
    "C5, 229 × 162 mm: fits",
    "C4, 324 × 229 mm: fits",
    "US 6 × 9, 9 × 6 in: fits",
    "US 9 × 12, 12 × 9 in: fits",
  ]
  expect tab.texts(css(".verdict .success")) == ["C6/5 fits"]
  tab.type("Envelope size", "DL, 220 × 110 mm: too small")
  expect tab.texts(css(".verdict .danger")) == ["DL doesn’t fit"]
}

test "both drawings show the flyer and its envelope to the same scale" {
  tab = open_tab("/")
  sleeve = tab.bounding_box(css(".end-view .envelope"))
  folded = tab.bounding_box(css(".end-view .folded"))
  expect (folded.width / sleeve.width * 110.0 - 99.5).abs() < 1.0
  expect tab.texts(css(".flat-view text")) == ["220 × 110 mm"]
  envelope = tab.bounding_box(css(".flat-view .envelope"))
  piece = tab.bounding_box(css(".flat-view .piece"))
  expect (piece.width / envelope.width * 220.0 - 210.0).abs() < 1.0
  expect (piece.height / envelope.height * 110.0 - 99.5).abs() < 1.0
}

test "the end view has the cover on top, and the tucked panel inside" {
  tab = open_tab("/")
  expect tab.texts(css(".end-view figcaption")) == ["End view with layers A, C, B spread apart"]
  [cover, back, tucked] = tab.bounding_boxes(css(".folded path")) else panic("it has three panels")
  expect cover.y < tucked.y and tucked.y + tucked.height < back.y + back.height
  expect cover.x < tucked.x
}
