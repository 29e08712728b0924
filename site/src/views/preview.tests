import test_tabs { css, open_tab, wait }

with test_tabs

test "folding it brings the cover to the front, over the panel that tucks in" {
  tab = open_tab("/")
  expect tab.count(css(".leaf .title")) == 0
  tab.click("Fold it")
  wait(3s)
  expect tab.texts(css(".leaf .mark")) == ["B", "C", "A"]
  expect tab.texts(css(".leaf .title")) == ["Menu"]
}

test "a fold can be reversed partway, or taken over by the slider" {
  tab = open_tab("/")
  tab.click("Fold it")
  wait(500ms)
  tab.click("Open it")
  wait(3s)
  expect tab.value("How far it’s folded") == "0"
  tab.click("Fold it")
  wait(500ms)
  tab.type("How far it’s folded", "0.5")
  wait(3s)
  expect tab.value("How far it’s folded") == "0.5"
}

test "a cross fold ends with both rows stacked in their real order" {
  tab = open_tab("/")
  tab.click("Halve first")
  tab.click("Fold it")
  wait(3s)
  expect tab.texts(css(".leaf .mark")) == ["B2", "B1", "C1", "C2", "A1", "A2"]
  tab.click("Halve last")
  expect tab.texts(css(".leaf .mark")) == ["A1", "C1", "B1", "B2", "C2", "A2"]
  expect tab.texts(css(".leaf .title")) == ["Menu"]
}
