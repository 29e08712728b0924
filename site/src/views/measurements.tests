import test_tabs { css, open_tab }
import ../page_helpers { enter, open_halved_menu, open_map, open_short_cover }

with test_tabs

test "the table gives each panel's place on both faces" {
  tab = open_tab("/")
  tab.click("4 panels")
  enter(tab, "Tuck allowance", "2")
  enter(tab, "Safe margin", "4")
  expect tab.texts(css(".measurements td")) == [
    "A", "76 mm", "221 to 297 mm", "0 to 76 mm", "68 × 202 mm",
    "B", "76 mm", "145 to 221 mm", "76 to 152 mm", "68 × 202 mm",
    "C", "73.5 mm", "71.5 to 145 mm", "152 to 225.5 mm", "65.5 × 202 mm",
    "D", "71.5 mm", "0 to 71.5 mm", "225.5 to 297 mm", "63.5 × 202 mm",
  ]
  expect tab.texts(css(".sum")) == ["76 + 76 + 73.5 + 71.5 = 297 mm"]
}

test "with a cross fold, it gives the size and place of each panel in both rows" {
  tab = open_halved_menu()
  expect tab.texts(css(".measurements th")) == [
    "Panel", "Panel size", "Outside, from left", "Inside, from left", "From top", "Safe for text",
  ]
  expect tab.texts(css(".measurements td")) == [
    "A1", "100 × 210 mm", "197 to 297 mm", "0 to 100 mm", "0 to 210 mm", "90 × 200 mm",
    "B1", "100 × 210 mm", "97 to 197 mm", "100 to 200 mm", "0 to 210 mm", "90 × 200 mm",
    "C1", "97 × 210 mm", "0 to 97 mm", "200 to 297 mm", "0 to 210 mm", "87 × 200 mm",
    "A2", "100 × 210 mm", "197 to 297 mm", "0 to 100 mm", "210 to 420 mm", "90 × 200 mm",
    "B2", "100 × 210 mm", "97 to 197 mm", "100 to 200 mm", "210 to 420 mm", "90 × 200 mm",
    "C2", "97 × 210 mm", "0 to 97 mm", "200 to 297 mm", "210 to 420 mm", "87 × 200 mm",
  ]
  enter(tab, "Height", "297.01")
  expect tab.texts(css(".sum")) == ["100 + 100 + 97 = 297 mm", "148.5 + 148.51 = 297.01 mm"]
}

test "a short cover has its own place and safe area" {
  tab = open_short_cover("Half", "10")
  expect tab.texts(css(".measurements td")) == [
    "A", "143.5 mm", "153.5 to 297 mm", "0 to 143.5 mm", "133.5 × 200 mm",
    "B", "153.5 mm", "0 to 153.5 mm", "143.5 to 297 mm", "143.5 × 200 mm",
  ]
}

test "with a cross fold, A1 and A2 are both short, and are still the covers" {
  tab = open_map("Zigzag", 4)
  enter(tab, "Short cover", "8")
  expect tab.texts(css(".measurements td:nth-child(2)"))
    == [99, 107, 107, 107, 99, 107, 107, 107].map(width => "{width} × 148.5 mm")
  expect tab.texts(css(".facts dd"))[0] == "107 × 148.5 mm"
  expect tab.texts(css(".verdict")) == ["C6 fits"]
  expect tab.texts(css(".gaps p"))
    == ["Across the panels: 5.96 mm to spare.", "Along the panels: 12.46 mm to spare."]
  (names, roles) = (tab.texts(css(".outside .letter")), tab.texts(css(".outside .role")))
  expect [3, 7].map(i => "{names[i]}: {roles[i]}") == ["A1: Back cover", "A2: Front cover"]
  expect tab.texts(css(".turned-list strong")) == ["Upside down on the outside: A1."]
}
