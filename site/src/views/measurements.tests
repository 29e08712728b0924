import test_tabs { css, open_tab }
import ./settings { enter }

with test_tabs

test "the table gives each panel's place on both faces" {
  tab = open_tab("/")
  tab.click("4 panels")
  enter(tab, "Tuck allowance", "2")
  enter(tab, "Safe margin", "4")
  expect tab.texts(css(".measurements td")) == [
    "A", "76 mm", "221 to 297 mm", "0 to 76 mm", "68 × 202 mm",
    "B", "76 mm", "145 to 221 mm", "76 to 152 mm", "68 × 202 mm",
    "C", "73.5 mm", "71.5 to 145 mm", "152 to 225.5 mm", "65.5 × 202 mm",
    "D", "71.5 mm", "0 to 71.5 mm", "225.5 to 297 mm", "63.5 × 202 mm",
  ]
  expect tab.texts(css(".sum")) == ["76 + 76 + 73.5 + 71.5 = 297 mm"]
}
