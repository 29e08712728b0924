import test_tabs { BrowserTab, css, open_tab }
import ../rules/fold { Style }
import ../rules/folding { CrossFold }
import ../rules/length { Unit }
import ../page_helpers {
  copy_printers_note, enter, inside_widths, open_halved_menu, open_short_cover,
}

with test_tabs

test "heavy card and a tight allowance get warnings, but only where they apply" {
  tab = open_tab("/")
  expect tab.count(css(".advice p")) == 0
  tab.type("Paper stock", "Uncoated card, 350 gsm")
  enter(tab, "Tuck allowance", "2")
  scoring = "Paper this heavy can crack at a fold, so ask for it to be scored first."
  expect tab.texts(css(".advice p"))
    == ["This paper may buckle with an allowance under 2.5 mm.", scoring]
  tab.click("Zigzag")
  expect tab.texts(css(".advice p")) == [scoring]
  enter(tab, "Weight", "200")
  expect tab.texts(css(".advice p")) == [scoring]
  enter(tab, "Weight", "199")
  expect tab.count(css(".advice p")) == 0
}

test "panels too narrow to fold or to write on get warnings" {
  tab = open_tab("/")
  enter(tab, "Width", "114")
  enter(tab, "Safe margin", "19")
  expect tab.texts(css(".advice p")) == [
    "The safe margin leaves no room for text on C.",
    "Many folding machines can’t make a panel under 38.1 mm wide.",
  ]
  expect tab.count(css(".inside rect.safe")) == 2 and tab.is_visible("No room")
}

test "a typed allowance is used as typed, and the buckling warning follows the cross fold" {
  tab = open_halved_menu()
  enter(tab, "Tuck allowance", "1.5")
  expect inside_widths(tab) == ["99.5", "99.5", "98"]
  expect tab.texts(css(".advice p")) == ["This paper may buckle with an allowance under 2 mm."]
  tab.click("Halve last")
  expect tab.count(css(".advice p")) == 0
}

test "rows too short to fold or to write on get warnings, even if only the top one is" {
  tab = open_halved_menu()
  enter(tab, "Height", "76.2")
  expect tab.count(css(".advice p")) == 0
  enter(tab, "Height", "76.19")
  too_short = "Many folding machines can’t make a panel under 38.1 mm tall."
  expect tab.texts(css(".advice p")) == [too_short]
  enter(tab, "Height", "80.01")
  enter(tab, "Safe margin", "20")
  expect tab.texts(css(".advice p")) == ["The safe margin leaves no room for text on A1, B1, C1."]
  expect tab.count(css(".inside rect.safe")) == 3
}

fn summary(tab: BrowserTab) -> List<Text> { tab.texts(css(".facts p")) }

fn meant_to_be(strip: Str) -> Text {
  "The front cover is {strip} short of the open edge. It’s meant to be, so don’t fold it flush."
}

const separately = "Make each crease separately, since no two of them line up."

test "a half with a short cover says how short it really is, on screen and on paper" {
  set_time_limit(120s)
  tab = open_short_cover("Half", "10.01")
  expect inside_widths(tab) == ["143.49", "153.51"]
  tab.set_printing(each(false, true))
  expect summary(tab) == ["One fold, off center, like a greeting card.", meant_to_be("10.02 mm")]
}

test "with no strip, the summary says nothing of a short cover" {
  tab = open_short_cover("Half", "10.01")
  tab.click("Gate")
  expect summary(tab)
    == ["Two flaps meet in the middle like doors. With four panels, it then folds in half."]
  tab.click("Half")
  enter(tab, "Short cover", each("", "0"))
  expect summary(tab) == ["One fold down the middle, like a greeting card."]
}

test "a double parallel's creases are made separately, but only if it has a short cover" {
  tab = open_short_cover("Double parallel", "10")
  expect inside_widths(tab) == ["72.5", "82.5", "71", "71"]
  description = "Three parallel folds, so two panels sit inside the other two."
  expect summary(tab) == [description, meant_to_be("10 mm"), separately]
  expect copy_printers_note(tab).contains("1.5 mm\n{meant_to_be("10 mm")}\n{separately}\n\nOutside")
  enter(tab, "Short cover", "")
  expect inside_widths(tab) == ["75", "75", "73.5", "73.5"]
  expect summary(tab)
    == ["Folded in half, and in half again, so two panels sit inside the other two."]
  expect copy_printers_note(tab).contains("Tuck allowance: at least 1.5 mm\n\nOutside")
}

test "a roll with a short cover says so, and nothing of separate creases" {
  tab = open_short_cover("Roll", "10")
  expect summary(tab)[1..] == [meant_to_be("10 mm")]
  expect copy_printers_note(tab).contains("{meant_to_be("10 mm")}\n\nOutside")
}

// This goes by the panels that are drawn, and not by what was typed or which words the page has.
test "in every style, the summary and the note describe the fold that's drawn" {
  set_time_limit(120s)
  (style, cross, unit) = (each(Style.all), each(CrossFold.all), each(Unit.all))
  tab = open_tab("/")
  tab.click(cross.label)
  tab.click(unit.symbol)
  for figure in ["0", "0.1 mm", "10.01 mm", "1 in"] {
    tab.click("Half")
    enter(tab, "Short cover", figure)
    tab.click(style.label)
    widths = inside_widths(tab).map(it => unit.ticks(unit.parse(it) else panic("it's a length")))
    strip = widths[1] - widths[0]
    has_strip = style != :gate and strip > 0
    words = summary(tab).join(" ")
    expect not (has_strip and (words.contains("middle") or words.contains("in half")))
    for text in [words, copy_printers_note(tab)] {
      expect text.contains("short") == has_strip
      expect not has_strip or text.contains(meant_to_be(unit.show(strip)))
      expect text.contains("each crease separately") == (has_strip and style == :parallel)
    }
  }
}
