import json
import test_tabs { css, open_tab }

import ./rules/design { Design }

with test_tabs

test "the page opens on an A4 letter fold" {
  tab = open_tab("/")
  expect tab.texts(css(".facts dd"))
    == ["99.5 × 210 mm", "303 × 216 mm", "at least 1.5 mm", "DL fits", "about 14.5 g"]
  expect tab.texts(css(".outside .letter")) == ["C", "B", "A"]
  expect tab.texts(css(".outside .role")) == ["Tucks in", "Back cover", "Front cover"]
  expect tab.texts(css(".outside .width")) == ["98", "99.5", "99.5"]
  expect tab.texts(css(".outside .position")) == ["0", "98", "197.5", "297"]
  expect tab.texts(css(".inside .letter")) == ["A", "B", "C"]
  expect tab.texts(css(".inside .width")) == ["99.5", "99.5", "98"]
  expect tab.texts(css(".inside .position")) == ["0", "99.5", "199", "297"]
  expect tab.count(css(".outside .mountain")) == 2 and tab.count(css(".inside .valley")) == 2
}

test "it fits a phone" {
  tab = open_tab("/")
  tab.resize(340, 700)
  tab.click("Gate")
  tab.click("Start over")
  tab.click("Dismiss")
  expect tab.is_visible("Earlier designs")
  tab.click("Zigzag")
  tab.click("8 panels")
  tab.type("Envelope size", "My own size")
  expect not tab.overflows_horizontally(css("html"))
}

test "any saved design can be drawn" (design: Design) {
  set_time_limit(120s)
  tab = open_tab("/")
  tab.store(:local, "design", json.encode(design))
  expect tab.value("Width") == design.unit.number(design.ticks(:width))
  if tab.is_visible("These panels don’t fit") { return }
  rows = if design.cross_fold == :uncrossed { 1 } else { 2 }
  for part in [".outside .panel", ".inside .panel", ".leaf", ".folded path", ".swatch"] {
    expect tab.count(css(part)) == design.fold.panels * rows
  }
}

test "clicking and typing at random breaks nothing" {
  set_time_limit(120s)
  open_tab("/").run_random_steps(150)
}
