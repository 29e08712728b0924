import json
import test_tabs { css, open_tab, wait }

import ./page_helpers { copy_printers_note, enter, inside_widths }
import ./rules/design { Design }

with test_tabs

test "the page opens on an A4 letter fold" {
  tab = open_tab("/")
  expect tab.texts(css(".facts dd"))
    == ["99.5 × 210 mm", "303 × 216 mm", "at least 1.5 mm", "DL fits", "about 14.5 g"]
  expect tab.texts(css(".outside .letter")) == ["C", "B", "A"]
  expect tab.texts(css(".outside .role")) == ["Tucks in", "Back cover", "Front cover"]
  expect tab.texts(css(".outside .width")) == ["98", "99.5", "99.5"]
  expect tab.texts(css(".outside .position")) == ["0", "98", "197.5", "297"]
  expect tab.texts(css(".inside .letter")) == ["A", "B", "C"]
  expect tab.texts(css(".inside .width")) == ["99.5", "99.5", "98"]
  expect tab.texts(css(".inside .position")) == ["0", "99.5", "199", "297"]
  expect tab.count(css(".outside .mountain")) == 2 and tab.count(css(".inside .valley")) == 2
}

test "the example in README.md runs as shown" {
  tab = open_tab("/")
  enter(tab, "Short cover", "10")
  expect inside_widths(tab) == ["96.5", "106.5", "94"]
  expect tab.texts(css(".outside .role")) == ["Tucks in", "Back cover", "Front cover"]
  tab.click("Fold it")
  wait(3s)
  expect tab.value("How far it’s folded") == "1"
  expect tab.texts(css(".facts dd"))[3..] == ["DL fits", "about 14.5 g"]
  expect tab.texts(css(".gaps p"))[0] == "Across the panels: 3.11 mm to spare."
  expect tab.texts(css(".band p")) == ["Royal Mail: Letter, up to 100 g"]
  tab.click("Outside template (SVG)")
  tab.click("Inside template (SVG)")
  expect tab.downloads().size == 2
  expect copy_printers_note(tab) == """
    Roll fold, 3 panels
    Trimmed sheet: 297 × 210 mm
    With 3 mm bleed: 303 × 216 mm
    Folded: 106.5 × 210 mm
    Paper: 150 gsm, 0.13 mm thick
    Tuck allowance: at least 1.5 mm
    The front cover is 10 mm short of the open edge. It’s meant to be, so don’t fold it flush.

    Outside (front), from the left trimmed edge
    Panels: 94 mm, 106.5 mm, 96.5 mm
    Folds at: 94 mm (mountain), 200.5 mm (mountain)

    Inside (back), from the left trimmed edge
    Panels: 96.5 mm, 106.5 mm, 94 mm
    Folds at: 96.5 mm (valley), 203 mm (valley)
    """
  enter(tab, "Short cover", "12")
  expect tab.texts(css(".verdict")) == ["C6/5 fits"]
}

test "it fits a phone" {
  tab = open_tab("/")
  tab.resize(340, 700)
  tab.click("Gate")
  tab.click("Start over")
  tab.click("Dismiss")
  expect tab.is_visible("Earlier designs")
  tab.click("Zigzag")
  tab.click("8 panels")
  tab.type("Envelope size", "My own size")
  expect not tab.overflows_horizontally(css("html"))
}

test "any saved design can be drawn" (design: Design) {
  set_time_limit(120s)
  tab = open_tab("/")
  tab.store(:local, "design", json.encode(design))
  expect tab.value("Width") == design.unit.number(design.ticks(:width))
  if tab.is_visible("These panels don’t fit") { return }
  rows = if design.cross_fold == :uncrossed { 1 } else { 2 }
  for part in [".outside .panel", ".inside .panel", ".leaf", ".folded path", ".swatch"] {
    expect tab.count(css(part)) == design.fold.panels * rows
  }
}

test "clicking and typing at random breaks nothing" {
  set_time_limit(120s)
  open_tab("/").run_random_steps(150)
}
