import json
import test_tabs { BrowserTab, css, open_tab }

import ./rules/design { Design }
import ./page_helpers { enter }

with test_tabs

test "the page opens on an A4 letter fold" {
  tab = open_tab("/")
  expect tab.texts(css(".facts dd"))
    == ["99.5 × 210 mm", "303 × 216 mm", "at least 1.5 mm", "DL fits", "about 14.5 g"]
  expect tab.texts(css(".outside .letter")) == ["C", "B", "A"]
  expect tab.texts(css(".outside .role")) == ["Tucks in", "Back cover", "Front cover"]
  expect tab.texts(css(".outside .width")) == ["98", "99.5", "99.5"]
  expect tab.texts(css(".outside .position")) == ["0", "98", "197.5", "297"]
  expect tab.texts(css(".inside .letter")) == ["A", "B", "C"]
  expect tab.texts(css(".inside .width")) == ["99.5", "99.5", "98"]
  expect tab.texts(css(".inside .position")) == ["0", "99.5", "199", "297"]
  expect tab.count(css(".outside .mountain")) == 2 and tab.count(css(".inside .valley")) == 2
}

test "it fits a phone" {
  tab = open_tab("/")
  tab.resize(340, 700)
  tab.click("Gate")
  tab.click("Start over")
  tab.click("Dismiss")
  expect tab.is_visible("Earlier designs")
  tab.click("Zigzag")
  tab.click("8 panels")
  tab.type("Envelope size", "My own size")
  expect not tab.overflows_horizontally(css("html"))
}

// An element's coordinates in its drawing, to the nearest whole number.
fn drawn(tab: BrowserTab, selector: Str, names: [Str]) -> Text {
  numbers =
    names.map(name => tab.attribute(css(selector), name)?.to_float() else panic("no number"))
  numbers.map(number => number.to_fixed(0)).join(" ")
}

// A sheet that's 270 mm wide is drawn at two units to the millimeter. Its panels are 91, 91 and 88.
test "the folds, safe areas and bleed are drawn where their figures say" {
  tab = open_tab("/")
  enter(tab, "Width", "270")
  enter(tab, "Tuck allowance", "3")
  expect drawn(tab, ".outside line:first-of-type.crease", ["x1", "x2"]) == "176 176"
  expect drawn(tab, ".inside line:last-of-type.crease", ["x1", "x2"]) == "364 364"
  sides = ["x", "y", "width", "height"]
  expect drawn(tab, ".outside .panel-2 .safe", sides) == "10 10 156 400"
  expect drawn(tab, ".inside .panel-2 .safe", sides) == "374 10 156 400"
  expect drawn(tab, ".inside .panel-1 .paper", sides) == "182 0 182 420"
  expect drawn(tab, ".inside .bleed", sides) == "-6 -6 552 432"
}

test "each row's panels and safe areas are drawn on their own side of the cross crease" {
  tab = open_tab("/")
  enter(tab, "Width", "270")
  enter(tab, "Tuck allowance", "3")
  tab.click("Halve first")
  sides = ["x", "y", "width", "height"]
  expect drawn(tab, ".inside .panel:nth-of-type(3) .safe", sides) == "374 10 156 190"
  expect drawn(tab, ".inside .panel:nth-of-type(6) .safe", sides) == "374 220 156 190"
  expect drawn(tab, ".outside .panel:nth-of-type(4) .paper", sides) == "0 210 176 210"
  expect drawn(tab, ".inside .bleed", sides) == "-6 -6 552 432"
}

test "any saved design can be drawn" (design: Design) {
  set_time_limit(120s)
  tab = open_tab("/")
  tab.store(:local, "design", json.encode(design))
  expect tab.value("Width") == design.unit.number(design.ticks(:width))
  if tab.is_visible("These panels don’t fit") { return }
  rows = if design.cross_fold == :uncrossed { 1 } else { 2 }
  for part in [".outside .panel", ".inside .panel", ".leaf", ".folded path", ".swatch"] {
    expect tab.count(css(part)) == design.fold.panels * rows
  }
}

test "clicking and typing at random breaks nothing" {
  set_time_limit(120s)
  open_tab("/").run_random_steps(150)
}
