import test_tabs { BrowserTab, css, open_tab }
import ../page_helpers { enter, inside_widths, open_halved_menu, open_map, open_short_cover }

with test_tabs

test "the smallest envelope follows the fold, and a chosen one stays" {
  tab = open_tab("/")
  expect tab.texts(css(".verdict")) == ["DL fits"]
  expect tab.texts(css(".gaps p"))
    == ["Across the panels: 10.11 mm to spare.", "Along the folds: 9.61 mm to spare."]
  tab.click("Half")
  expect tab.texts(css(".verdict")) == ["C5 fits"]
  expect tab.count(css("option", text: "C4, 324 × 229 mm: fits")) == 1
  tab.type("Envelope size", "DL, 220 × 110 mm: too small")
  expect tab.texts(css(".verdict")) == ["DL doesn’t fit"]
  expect tab.texts(css(".gaps .danger")) == ["Across the panels: it needs 41.76 mm more room."]
  tab.type("Envelope size", "Smallest that fits")
  expect tab.texts(css(".verdict")) == ["C5 fits"]
}

test "in inches, a flyer that's too tall for any US envelope gets the C4 that takes it" {
  tab = open_tab("/")
  tab.click("in")
  enter(tab, "Height", "12")
  expect tab.count(css("option", text: "C4, 324 × 229 mm: fits")) == 1
  expect tab.texts(css(".verdict")) == ["C4 fits"]
}

test "an envelope that's larger than the flyer still fails without its clearance" {
  tab = open_tab("/")
  tab.type("Envelope size", "My own size")
  enter(tab, "Envelope width", "105")
  enter(tab, "Envelope height", "212")
  expect tab.texts(css(".verdict")) == ["Custom doesn’t fit"]
  expect tab.texts(css(".gaps .danger")) == ["Along the folds: it needs 1.39 mm more room."]
  enter(tab, "Clearance", "1.61")
  expect tab.texts(css(".verdict")) == ["Custom fits"]
  tab.type("Flyers in each", "3")
  expect tab.texts(css(".verdict")) == ["Custom doesn’t fit"]
  expect tab.texts(css(".end-view text"))
    == ["and 2 more", "Envelope, 105 mm", "Contents, 99.5 mm wide and 1.17 mm thick"]
}

// The 57 layers are 7.068 mm thick, and a DL is 10 mm longer than the flyer.
test "every digit of the paper's thickness counts against the clearance" {
  tab = open_tab("/")
  tab.type("Envelope size", "DL, 220 × 110 mm: fits")
  enter(tab, "Thickness", "0.124")
  tab.type("Flyers in each", "19")
  expect tab.texts(css(".verdict")) == ["DL doesn’t fit"]
  expect tab.texts(css(".gaps .danger")) == ["Along the folds: it needs 0.07 mm more room."]
}

// With 10 mm of clearance, the flyer needs 220.39 × 109.89 mm.
test "the list of sizes and the verdict's color follow the clearance" {
  tab = open_tab("/")
  enter(tab, "Clearance", "10")
  expect tab.screen().contains("An envelope passes with at least 10 mm to spare")
  expect tab.texts(css(".size option")).filter(it => it.ends_with(": fits")) == [
    "C6/5, 229 × 114 mm: fits",
    "C5, 229 × 162 mm: fits",
    "C4, 324 × 229 mm: fits",
    "US 6 × 9, 9 × 6 in: fits",
    "US 9 × 12, 12 × 9 in: fits",
  ]
  expect tab.texts(css(".verdict .success")) == ["C6/5 fits"]
  tab.type("Envelope size", "DL, 220 × 110 mm: too small")
  expect tab.texts(css(".verdict .danger")) == ["DL doesn’t fit"]
}

test "both drawings show the flyer and its envelope to the same scale" {
  tab = open_tab("/")
  sleeve = tab.bounding_box(css(".end-view .envelope"))
  folded = tab.bounding_box(css(".end-view .folded"))
  expect (folded.width / sleeve.width * 110.0 - 99.5).abs() < 1.0
  expect tab.texts(css(".flat-view text")) == ["220 × 110 mm"]
  envelope = tab.bounding_box(css(".flat-view .envelope"))
  piece = tab.bounding_box(css(".flat-view .piece"))
  expect (piece.width / envelope.width * 220.0 - 210.0).abs() < 1.0
  expect (piece.height / envelope.height * 110.0 - 99.5).abs() < 1.0
}

test "the end view has the cover on top, and the tucked panel inside" {
  tab = open_tab("/")
  expect tab.texts(css(".end-view figcaption")) == ["End view with layers A, C, B spread apart"]
  [cover, back, tucked] = tab.bounding_boxes(css(".folded path")) else panic("it has three panels")
  expect cover.y < tucked.y and tucked.y + tucked.height < back.y + back.height
  expect cover.x < tucked.x
}

test "an A3 menu that's halved and then rolled goes in a DL, as a Letter" {
  tab = open_halved_menu()
  expect tab.texts(css(".facts dd"))
    == ["100 × 210 mm", "303 × 426 mm", "at least 2 mm", "DL fits", "about 23.9 g"]
  expect tab.texts(css(".end-view text"))
    == ["Envelope, 110 mm", "Contents, 100 mm wide and 0.78 mm thick"]
  expect tab.texts(css(".gaps p"))
    == ["Across the panels: 9.22 mm to spare.", "Along the panels: 9.22 mm to spare."]
  expect tab.texts(css(".band p")) == ["Royal Mail: Letter, up to 100 g"]
}

test "a US Tabloid one goes in a #10, under an ounce" {
  tab = open_halved_menu()
  tab.type("Sheet size", "US Tabloid")
  tab.click("USPS")
  expect inside_widths(tab) == ["3.75", "3.75", "3.5"]
  expect tab.texts(css(".facts dd")) == [
    "3.75 × 8.5 in",
    "11.25 × 17.25 in",
    "at least 0.125 in",
    "US #10 fits",
    "about 0.83 oz (23.4 g)",
  ]
  expect tab.texts(css(".gaps p"))
    == ["Across the panels: 0.3442 in to spare.", "Along the panels: 0.9692 in to spare."]
  expect tab.texts(css(".band p")) == ["USPS: Letter, up to 1 oz"]
}

test "a zigzag of four that's halved last has eight layers, and goes in a C6" {
  tab = open_map("Zigzag", 4)
  expect tab.texts(css(".facts dd"))
    == ["105 × 148.5 mm", "426 × 303 mm", "not needed", "C6 fits", "about 22.7 g"]
  expect tab.texts(css(".end-view text"))[1] == "Contents, 105 mm wide and 1.04 mm thick"
  expect tab.texts(css(".gaps p"))
    == ["Across the panels: 7.96 mm to spare.", "Along the panels: 12.46 mm to spare."]
}

test "an open gate that's halved last has four layers" {
  tab = open_map("Gate", 3)
  expect tab.is_visible("at least 1.5 mm")
  expect tab.texts(css(".end-view text"))[1] == "Contents, 212 mm wide and 0.52 mm thick"
}

test "the bottom row's odd 0.01 mm counts against the clearance" {
  tab = open_halved_menu()
  tab.type("Sheet size", "A4")
  tab.click("Half")
  tab.type("Envelope size", "My own size")
  enter(tab, "Envelope width", "152.02")
  enter(tab, "Envelope height", "108.52")
  expect tab.texts(css(".verdict")) == ["Custom fits"]
  expect tab.texts(css(".gaps p"))
    == ["Across the panels: 3 mm to spare.", "Along the panels: 3 mm to spare."]
  enter(tab, "Height", "297.01")
  expect tab.texts(css(".verdict")) == ["Custom doesn’t fit"]
  expect tab.texts(css(".gaps .danger")) == ["Along the panels: it needs 0.01 mm more room."]
}

// The end view's paths are in the order of the panels' names, and each runs level after its "L".
fn layers_drawn(tab: BrowserTab) -> Text {
  names = ["A1", "B1", "C1", "A2", "B2", "C2"]
  levels = List.filled_by(names.size, i => {
    path = tab.attribute(css(".folded path:nth-of-type({i + 1})"), "d") else panic("it's a path")
    y = (path.cut('L').1 else "").words().list()[1].to_float() else panic("it's a number")
    (y.to_int_clamped(-100, 100), i)
  })

  levels.sorted().map(((_, i)) => "{names[i]}").join(", ")
}

test "the end view has both rows' layers, in their real order" {
  (choice, layers) =
    each(("Halve first", "A2, A1, C2, C1, B1, B2"), ("Halve last", "A2, C2, B2, B1, C1, A1"))
  tab = open_halved_menu()
  tab.click(choice)
  expect tab.texts(css(".end-view figcaption")) == ["End view with layers {layers} spread apart"]
  expect layers_drawn(tab) == layers
}

test "both drawings show a halved flyer at its finished size" {
  tab = open_halved_menu()
  sleeve = tab.bounding_box(css(".end-view .envelope"))
  folded = tab.bounding_box(css(".end-view .folded"))
  expect (folded.width / sleeve.width * 110.0 - 100.0).abs() < 1.0
  envelope = tab.bounding_box(css(".flat-view .envelope"))
  piece = tab.bounding_box(css(".flat-view .piece"))
  expect (piece.width / envelope.width * 220.0 - 210.0).abs() < 1.0
}

test "the folded size, the envelope and the weight include a short cover's strip" {
  tab = open_short_cover("Half", "10")
  expect tab.texts(css(".facts dd"))
    == ["153.5 × 210 mm", "303 × 216 mm", "not needed", "C5 fits", "about 17.1 g"]
  expect tab.texts(css(".gaps p"))
    == ["Across the panels: 8.24 mm to spare.", "Along the folds: 18.74 mm to spare."]
  tab.type("Sheet size", "US Letter")
  enter(tab, "Short cover", "1/2")
  expect tab.texts(css(".verdict")) == ["US 6 × 9 fits"]
  expect tab.texts(css(".gaps p"))
    == ["Across the panels: 0.2397 in to spare.", "Along the folds: 0.4897 in to spare."]
}

test "a strip counts against the clearance, to its last 0.01 mm" {
  tab = open_short_cover("Half", "20.48")
  tab.type("Envelope size", "C5, 229 × 162 mm: fits")
  expect inside_widths(tab) == ["138.26", "158.74"] and tab.texts(css(".verdict")) == ["C5 fits"]
  expect tab.texts(css(".gaps p"))[0] == "Across the panels: 3 mm to spare."
  enter(tab, "Short cover", "20.5")
  expect tab.texts(css(".verdict")) == ["C5 doesn’t fit"]
  expect tab.texts(css(".gaps .danger")) == ["Across the panels: it needs 0.01 mm more room."]
  tab.type("Envelope size", "Smallest that fits")
  expect tab.texts(css(".verdict")) == ["C4 fits"]
}

test "a wider strip moves a zigzag from a DL to a C6/5" {
  tab = open_short_cover("Zigzag", "12")
  expect tab.texts(css(".verdict")) == ["DL fits"]
  expect tab.texts(css(".gaps p"))
    == ["Across the panels: 6.61 mm to spare.", "Along the folds: 9.61 mm to spare."]
  enter(tab, "Short cover", "24")
  expect tab.texts(css(".verdict")) == ["C6/5 fits"]
}

test "the end view shows the cover stopping short, to scale" {
  (style, piece) = each(("Half", 154.5), ("Zigzag", 103.0), ("Roll", 107.5))
  tab = open_short_cover(style, "12")
  folded = tab.bounding_box(css(".folded"))
  cover = tab.bounding_box(css(".folded .panel-0"))
  strip = folded.x + folded.width - cover.x - cover.width
  expect (strip / folded.width * piece - 12.0).abs() < 1.0
}
