import test_tabs { css, open_tab }
import ./settings { enter, inside_widths, open_halved_menu }

with test_tabs

test "heavy card and a tight allowance get warnings, but only where they apply" {
  tab = open_tab("/")
  expect tab.count(css(".advice p")) == 0
  tab.type("Paper stock", "Uncoated card, 350 gsm")
  enter(tab, "Tuck allowance", "2")
  scoring = "Paper this heavy can crack at a fold, so ask for it to be scored first."
  expect tab.texts(css(".advice p"))
    == ["This paper may buckle with an allowance under 2.5 mm.", scoring]
  tab.click("Zigzag")
  expect tab.texts(css(".advice p")) == [scoring]
  enter(tab, "Weight", "200")
  expect tab.texts(css(".advice p")) == [scoring]
  enter(tab, "Weight", "199")
  expect tab.count(css(".advice p")) == 0
}

test "panels too narrow to fold or to write on get warnings" {
  tab = open_tab("/")
  enter(tab, "Width", "114")
  enter(tab, "Safe margin", "19")
  expect tab.texts(css(".advice p")) == [
    "The safe margin leaves no room for text on C.",
    "Many folding machines can’t make a panel under 38.1 mm wide.",
  ]
  expect tab.count(css(".inside rect.safe")) == 2 and tab.is_visible("No room")
}

test "a typed allowance is used as typed, and the buckling warning follows the cross fold" {
  tab = open_halved_menu()
  enter(tab, "Tuck allowance", "1.5")
  expect inside_widths(tab) == ["99.5", "99.5", "98"]
  expect tab.texts(css(".advice p")) == ["This paper may buckle with an allowance under 2 mm."]
  tab.click("Halve last")
  expect tab.count(css(".advice p")) == 0
}

test "rows too short to fold or to write on get warnings, even if only the top one is" {
  tab = open_halved_menu()
  enter(tab, "Height", "76.2")
  expect tab.count(css(".advice p")) == 0
  enter(tab, "Height", "76.19")
  too_short = "Many folding machines can’t make a panel under 38.1 mm tall."
  expect tab.texts(css(".advice p")) == [too_short]
  enter(tab, "Height", "80.01")
  enter(tab, "Safe margin", "20")
  expect tab.texts(css(".advice p")) == ["The safe margin leaves no room for text on A1, B1, C1."]
  expect tab.count(css(".inside rect.safe")) == 3
}
