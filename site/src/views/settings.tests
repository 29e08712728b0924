import test_tabs { css, open_tab }
import ../page_helpers { enter, inside_widths, open_halved_menu, open_short_cover }

with test_tabs

test "a US Letter sheet is measured in inches" {
  tab = open_tab("/")
  tab.type("Sheet size", "US Letter")
  expect (tab.value("Width"), tab.value("Height")) == ("11", "8.5")
  expect tab.texts(css(".outside .position")) == ["0", "3.625", "7.3125", "11"]
  expect tab.texts(css(".inside .position")) == ["0", "3.6875", "7.375", "11"]
  tab.click("Turn")
  expect inside_widths(tab) == ["2.875", "2.875", "2.75"]
}

test "US Legal and US Tabloid get their own panels, envelopes and weights" {
  tab = open_tab("/")
  tab.type("Sheet size", "US Legal")
  expect inside_widths(tab) == ["4.6875", "4.6875", "4.625"]
  expect tab.texts(css(".facts dd")) == [
    "4.6875 × 8.5 in",
    "14.25 × 8.75 in",
    "at least 0.0625 in",
    "US 6 × 9 fits",
    "about 0.67 oz (18.9 g)",
  ]
  tab.type("Sheet size", "US Tabloid")
  expect inside_widths(tab) == ["5.6875", "5.6875", "5.625"]
  expect tab.texts(css(".facts dd")) == [
    "5.6875 × 11 in",
    "17.25 × 11.25 in",
    "at least 0.0625 in",
    "US 9 × 12 fits",
    "about 1.15 oz (32.6 g)",
  ]
}

test "a style offers only the numbers of panels that it can have" {
  tab = open_tab("/")
  tab.click("Zigzag")
  tab.click("6 panels")
  expect inside_widths(tab) == ["49.5", "49.5", "49.5", "49.5", "49.5", "49.5"]
  expect tab.count(css(".inside .valley")) == 3 and not tab.is_visible("Tuck allowance")
  tab.click("Gate")
  expect inside_widths(tab) == ["73.5", "75", "75", "73.5"]
  expect tab.is_visible("Tuck allowance") and not tab.is_visible("6 panels")
}

test "the allowance follows the paper, until one is entered, and again once it's cleared" {
  tab = open_tab("/")
  enter(tab, "Thickness", "0.8")
  expect tab.attribute("Tuck allowance", "placeholder") == "3.5 (auto)"
  expect inside_widths(tab) == ["100.5", "100.5", "96"]
  enter(tab, "Tuck allowance", "2")
  expect inside_widths(tab) == ["100", "100", "97"]
  tab.click("Round panels to 0.5 mm where possible")
  expect inside_widths(tab) == ["99.67", "99.67", "97.66"]
  enter(tab, "Tuck allowance", "")
  tab.type("Paper stock", "Office, 80 gsm")
  expect inside_widths(tab) == ["99.5", "99.5", "98"]
}

test "an entry that can't be used is explained, and changes nothing" {
  tab = open_tab("/")
  typed = each("wide", "2970", "-5")
  enter(tab, "Width", typed)
  expect tab.texts(css(".field small")) == ["Can’t use “{typed}”. Enter 50.8 to 1524 mm."]
  expect tab.value("Width") == "297" and inside_widths(tab) == ["99.5", "99.5", "98"]
  enter(tab, "Width", "")
  expect tab.texts(css(".field small")) == ["Enter 50.8 to 1524 mm."]
  tab.type("Sheet size", "A3")
  expect tab.count(css(".field small")) == 0 and tab.value("Width") == "420"
}

test "a paper's weight is checked, and makes it a custom paper" {
  tab = open_tab("/")
  enter(tab, "Weight", "5")
  expect tab.texts(css(".field small")) == ["Can’t use “5”. Enter a whole number from 30 to 600."]
  expect (tab.value("Weight"), tab.value("Paper stock")) == ("150", "silk")
  enter(tab, "Weight", "170")
  expect tab.count(css(".field small")) == 0 and tab.value("Paper stock") == ""
}

test "switching units there and back loses nothing" {
  tab = open_tab("/")
  enter(tab, "Width", "300.01")
  tab.click("in")
  expect tab.value("Width") == "11.8114"
  tab.click("mm")
  expect tab.value("Width") == "300.01"
}

test "a sheet that's too narrow for its fold says so, in place of any figures" {
  tab = open_tab("/")
  tab.click("6 panels")
  enter(tab, "Width", "100")
  enter(tab, "Tuck allowance", "10")
  expect tab.is_visible("These panels don’t fit") and inside_widths(tab).is_empty()
  tab.click("3 panels")
  expect inside_widths(tab) == ["37", "37", "26"]
}

test "a sheet with no room for rounding is divided without it" {
  tab = open_tab("/")
  tab.click("6 panels")
  enter(tab, "Width", "148")
  enter(tab, "Tuck allowance", "10.2")
  expect tab.is_checked("Round panels to 0.5 mm where possible")
  expect inside_widths(tab) == ["41.67", "41.67", "31.47", "21.27", "11.06", "0.86"]
}

test "a blank allowance counts six thicknesses only when the sheet is halved first" {
  tab = open_halved_menu()
  expect tab.attribute("Tuck allowance", "placeholder") == "2 (auto)"
  expect inside_widths(tab) == ["100", "100", "97"]
  enter(tab, "Thickness", "1")
  expect tab.attribute("Tuck allowance", "placeholder") == "7 (auto)"
  tab.click("Halve last")
  expect tab.attribute("Tuck allowance", "placeholder") == "4 (auto)"
}

test "a short cover moves the fold on both faces, until it's blank or 0" {
  tab = open_short_cover("Half", "10")
  expect inside_widths(tab) == ["143.5", "153.5"]
  expect tab.texts(css(".inside .position")) == ["0", "143.5", "297"]
  expect tab.texts(css(".outside .position")) == ["0", "153.5", "297"]
  enter(tab, "Short cover", each("", "0"))
  expect inside_widths(tab) == ["148.5", "148.5"]
}

test "a zigzag's other panels share what a short cover gives up" {
  tab = open_short_cover("Zigzag", "12")
  expect inside_widths(tab) == ["91", "103", "103"]
  expect tab.texts(css(".inside .position")) == ["0", "91", "194", "297"]
  expect tab.texts(css(".outside .position")) == ["0", "103", "206", "297"]
  enter(tab, "Short cover", "24")
  expect inside_widths(tab) == ["83", "107", "107"]
}

test "a short cover can be a fraction of an inch, and follows the unit" {
  tab = open_short_cover("Half", "")
  tab.type("Sheet size", "US Letter")
  enter(tab, "Short cover", "1/2")
  expect inside_widths(tab) == ["5.25", "5.75"]
  tab.click("mm")
  expect tab.value("Short cover") == "12.7" and inside_widths(tab) == ["133.35", "146.05"]
}

test "a gate hides the short cover and ignores it, and the next style has it back" {
  tab = open_short_cover("Half", "10")
  tab.click("Gate")
  expect not tab.is_visible("Short cover") and inside_widths(tab) == ["73.5", "150", "73.5"]
  tab.click("Half")
  expect tab.value("Short cover") == "10" and inside_widths(tab) == ["143.5", "153.5"]
}

test "a short cover that's out of range is refused" {
  tab = open_short_cover("Half", "10")
  typed = each("26", "-1")
  enter(tab, "Short cover", typed)
  expect tab.texts(css(".field small")) == ["Can’t use “{typed}”. Enter 0 to 25.4 mm."]
  expect tab.value("Short cover") == "10" and inside_widths(tab) == ["143.5", "153.5"]
}

test "a short cover can leave no room for text on A, and then nothing of A" {
  tab = open_short_cover("Zigzag", "12")
  tab.click("8 panels")
  enter(tab, "Width", "100")
  expect inside_widths(tab) == ["2", "14", "14", "14", "14", "14", "14", "14"]
  expect tab.is_visible("The safe margin leaves no room for text on A.")
  enter(tab, "Short cover", "25")
  expect tab.is_visible("These panels don’t fit") and inside_widths(tab).is_empty()
  expect tab.texts(css(".results p")) == [
    "With a short cover of 25 mm, nothing is left of the front cover. Try fewer panels, a wider sheet or a smaller short cover.",
  ]
  enter(tab, "Short cover", "4")
  expect inside_widths(tab)[..2] == ["9", "13"]
}

test "a roll that doesn't fit names the short cover only if it has one" {
  tab = open_short_cover("Roll", "20")
  tab.click("6 panels")
  enter(tab, "Width", "100")
  enter(tab, "Tuck allowance", "10")
  expect tab.texts(css(".results p")) == [
    "With an allowance of 10 mm and a short cover of 20 mm, nothing is left of the last panel. Try fewer panels, a wider sheet, a smaller allowance or a smaller short cover.",
  ]
  enter(tab, "Short cover", "0")
  expect tab.texts(css(".results p")) == [
    "With an allowance of 10 mm, nothing is left of the last panel. Try fewer panels, a wider sheet or a smaller allowance.",
  ]
}

test "a wrapped zigzag starts with five panels, and its covers go round the other three" {
  tab = open_tab("/")
  tab.click("Wrapped zigzag")
  expect tab.texts(css(".facts h2")) == ["Wrapped zigzag fold, 5 panels"]
  expect inside_widths(tab) == ["60.5", "60.5", "59", "58.5", "58.5"]
  expect tab.texts(css(".inside .position")) == ["0", "60.5", "121", "180", "238.5", "297"]
  expect tab.texts(css(".outside .position")) == ["0", "58.5", "117", "176", "236.5", "297"]
  expect tab.texts(css(".end-view figcaption"))
    == ["End view with layers A, E, D, C, B spread apart"]
  expect tab.texts(css(".verdict")) == ["DL fits"]
  expect tab.texts(css(".gaps p"))
    == ["Across the panels: 48.85 mm to spare.", "Along the folds: 9.35 mm to spare."]
}

test "a turned A3 that's halved first can have a short cover, and still go in a DL" {
  tab = open_tab("/")
  tab.type("Sheet size", "A3")
  tab.click("Turn")
  tab.click("Halve first")
  enter(tab, "Short cover", "5")
  expect inside_widths(tab) == ["98", "103", "96"]
  expect tab.texts(css(".inside .position")) == ["0", "98", "201", "297"]
  expect tab.texts(css(".outside .position")) == ["0", "96", "199", "297"]
  expect tab.texts(css(".facts dd"))[0] == "103 × 210 mm"
  expect tab.texts(css(".verdict")) == ["DL fits"]
  expect tab.texts(css(".gaps p"))
    == ["Across the panels: 6.22 mm to spare.", "Along the panels: 9.22 mm to spare."]
}

test "in inches, a refusal gives its range in inches" {
  (field, typed, range) = each(
    ("Width", "1", "2 to 60 in"),
    ("Thickness", "1", "0.001 to 0.05 in"),
    ("Weight", "80.5", "a whole number from 30 to 600"),
  )
  tab = open_tab("/")
  tab.type("Sheet size", "US Letter")
  enter(tab, field, typed)
  expect tab.texts(css(".field small")) == ["Can’t use “{typed}”. Enter {range}."]
  expect inside_widths(tab) == ["3.6875", "3.6875", "3.625"]
}
