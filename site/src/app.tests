import test_tabs { css, open_tab }

with test_tabs

test "the page opens on an A4 letter fold" {
  tab = open_tab("/")
  expect tab.texts(css(".facts dd"))
    == ["99.5 × 210 mm", "303 × 216 mm", "at least 1.5 mm", "DL fits", "about 14.5 g"]
  expect tab.texts(css(".outside .letter")) == ["C", "B", "A"]
  expect tab.texts(css(".outside .role")) == ["Tucks in", "Back cover", "Front cover"]
  expect tab.texts(css(".outside .width")) == ["98", "99.5", "99.5"]
  expect tab.texts(css(".outside .position")) == ["0", "98", "197.5", "297"]
  expect tab.texts(css(".inside .letter")) == ["A", "B", "C"]
  expect tab.texts(css(".inside .width")) == ["99.5", "99.5", "98"]
  expect tab.texts(css(".inside .position")) == ["0", "99.5", "199", "297"]
  expect tab.count(css(".outside .mountain")) == 2 and tab.count(css(".inside .valley")) == 2
}
