// Saving the design, and keeping the ones that it replaces, across reloads, tabs and full storage.
import json
import test_tabs { BrowserTab, css, open_blank_tab, open_tab, role, wait }

import ./page_helpers {
  enter, inside_widths, link_to, open_halved_menu, open_short_cover, send_link_to_friend,
}
import ./rules/design { Design }
import ./rules/earlier { EarlierDesigns }

with test_tabs

test "a design outlasts a reload, and starting over can be undone" {
  tab = open_tab("/")
  expect tab.is_disabled("Start over")
  tab.click("Gate")
  tab.reload()
  expect inside_widths(tab) == ["73.5", "150", "73.5"]
  tab.click("Start over")
  expect inside_widths(tab) == ["99.5", "99.5", "98"]
  tab.click("Undo")
  expect inside_widths(tab) == ["73.5", "150", "73.5"]
}

test "two tabs that edit at once keep each other's changes" {
  (one, other) = (open_tab("/"), open_tab("/"))
  one.type("Width", "300")
  other.click("Zigzag")
  one.press_in("Width", "enter")
  for tab in [one, other] { expect inside_widths(tab) == ["100", "100", "100"] }
}

test "a cross fold comes back after a reload, from its link, and from Earlier designs" {
  heading = "Roll fold, 3 panels, halve first"
  tab = open_halved_menu()
  tab.reload()
  expect tab.texts(css(".facts h2")) == [heading]
  friend = send_link_to_friend(tab)
  expect friend.texts(css(".facts h2")) == [heading]
  tab.click("Start over")
  expect tab.texts(css(".cross [aria-pressed=true]")) == ["None"]
  tab.click("Earlier designs")
  tab.click("{heading}, 297 × 420 mm, 150 gsm")
  expect tab.texts(css(".cross [aria-pressed=true]")) == ["Halve first"]
}

// The page wrote this before it had cross folds.
const old_save = `{"unit":"millimeters","width":297000000,"height":420000000,"thickness":130000,"grammage":150,"fold":{"style":"roll","panels":3},"rounds_to_ruler":true,"envelope":"smallest","envelope_width":220000000,"envelope_height":110000000,"copies":1,"carrier":"royal_mail"}`

type Source = saved | earlier | link

fn reopen(tab: BrowserTab, source: Source, save: Str, listed_as: Str) {
  match source {
    :saved => {
      tab.store(:local, "design", save)
      tab.reload()
    }
    :earlier => {
      tab.store(:local, "earlier", "\{\"designs\":[{save}]\}")
      tab.reload()
      tab.click("Earlier designs")
      tab.click(listed_as)
    }
    :link => {
      link: Href = "/?design={save}"
      tab.visit("{link}")
    }
  }
}

test "a design from before cross folds opens with None, and with the figures that it had" {
  tab = open_halved_menu()
  reopen(tab, each(Source.all), old_save, "Roll fold, 3 panels, 297 × 420 mm, 150 gsm")
  expect tab.texts(css(".cross [aria-pressed=true]")) == ["None"]
  expect inside_widths(tab) == ["99.5", "99.5", "98"]
  expect tab.texts(css(".facts dd"))
    == ["99.5 × 420 mm", "303 × 426 mm", "at least 1.5 mm", "C4 doesn’t fit", "about 34.2 g"]
}

test "a short cover comes back after a reload, from its link, and from Earlier designs" {
  tab = open_short_cover("Half", "10")
  tab.reload()
  expect tab.value("Short cover") == "10" and inside_widths(tab) == ["143.5", "153.5"]
  friend = send_link_to_friend(tab)
  expect friend.value("Short cover") == "10" and inside_widths(friend) == ["143.5", "153.5"]
  tab.click("Start over")
  expect tab.value("Short cover") == ""
  tab.click("Earlier designs")
  tab.click("Half fold, 2 panels, 297 × 210 mm, 150 gsm")
  expect tab.value("Short cover") == "10" and inside_widths(tab) == ["143.5", "153.5"]
}

// The page wrote this before it had short covers. Its cover has the sheet's odd 0.01 mm.
const flush_save = `{"unit":"millimeters","width":297010000,"height":210000000,"thickness":130000,"grammage":150,"fold":{"style":"half","panels":2},"cross_fold":"halve_last","rounds_to_ruler":true,"envelope":"smallest","envelope_width":220000000,"envelope_height":110000000,"copies":1,"carrier":"royal_mail"}`

test "a design from before short covers opens with it blank, and with the figures that it had" {
  tab = open_short_cover("Half", "10")
  listed_as = "Half fold, 2 panels, halve last, 297.01 × 210 mm, 150 gsm"
  reopen(tab, each(Source.all), flush_save, listed_as)
  expect tab.value("Short cover") == "" and inside_widths(tab) == ["148.51", "148.5"]
  expect tab.texts(css(".facts dd"))[0] == "148.51 × 105 mm"
}

// In these tests, a design is known by its width. These are the ones that would still be there
// after a reload, with the current one first. The storage is read here, so as to share no mistake
// with state.stet.
fn saved_widths(tab: BrowserTab) -> List<Text> {
  design = json.try_decode<Design>(tab.stored(:local, "design") else "") else Design {}
  earlier =
    json.try_decode<EarlierDesigns>(tab.stored(:local, "earlier") else "") else EarlierDesigns()
  ([design] + earlier.designs).map(it => it.unit.number(it.ticks(:width)))
}

test "a link that's opened in another tab doesn't erase the design that was there" {
  tab = open_tab("/")
  enter(tab, "Width", "301")
  other = open_tab(link_to(400))
  wait(1m)
  expect other.value("Width") == "400" and saved_widths(tab).has("301")
}

test "Undo doesn't erase what was made since" {
  tab = open_tab("/")
  enter(tab, "Width", "301")
  tab.click("Start over")
  enter(tab, "Width", "302")
  tab.click("Undo")
  expect tab.value("Width") == "301" and saved_widths(tab).has("302")
}

test "earlier designs are listed once each, latest first, and come back whole" {
  tab = open_tab("/")
  tab.click("Gate")
  enter(tab, "Bleed", "7")
  expect not tab.is_visible("Earlier designs")
  for width in [400, 401, 400, 402] { tab.visit(link_to(width)) }
  tab.reload()
  tab.press_in("Earlier designs", "enter")
  expect tab.texts(role(:menuitem)) == [
    "Roll fold, 3 panels, 400 × 210 mm, 150 gsm",
    "Roll fold, 3 panels, 401 × 210 mm, 150 gsm",
    "Gate fold, 3 panels, 297 × 210 mm, 150 gsm",
  ]
  tab.press("end")
  tab.press("enter")
  expect inside_widths(tab) == ["73.5", "150", "73.5"] and tab.value("Bleed") == "7"
  expect saved_widths(tab).has("402")
}

test "a tab says so when another replaces its design, but not when another edits it" {
  notice = "Another tab opened a different design, which now shows here too."
  tab = open_tab(link_to(400))
  open_tab("/").click("Gate")
  expect not tab.is_visible(notice)
  other = open_tab(link_to(401))
  wait(1h)
  expect tab.is_visible(notice) and not other.is_visible(notice)
}

test "it still calculates when the browser can't save" {
  tab = open_tab("/")
  tab.set_storage_full(true)
  tab.click("Half")
  enter(tab, "Width", "300")
  expect inside_widths(tab) == ["150", "150"]
}

// Unlike `set_storage_full`, this leaves real room, so a shorter design can still be saved over a
// longer one. Stet takes about 100 characters of that room for itself.
fn fill_storage(tab: BrowserTab, room: Int) {
  used = tab.stored_keys(:local).sum(key => key.size + (tab.stored(:local, key) else "").size)
  tab.store(:local, "filler", "x".repeat(5 * 1024 * 1024 - used - "filler".size - room))
}

test "with the storage nearly full, Start over or a link leaves the saved design, and says why" {
  set_time_limit(120s)
  tab = open_short_cover("Half", "10")
  enter(tab, "Width", "301")
  fill_storage(tab, 200)
  if each(true, false) { tab.click("Start over") } else { tab.visit(link_to(400)) }
  notices = tab.texts(css("body"))[0]
  enter(tab, "Bleed", "4")
  tab.reload()
  expect inside_widths(tab) == ["145.5", "155.5"] and tab.value("Short cover") == "10"
  expect notices.contains("Your design wasn’t replaced, because this browser’s storage is too full")
  expect not notices.contains("Undo")
}

test "a design that couldn't be replaced can be once there's room" {
  tab = open_tab(link_to(301))
  tab.set_storage_full(true)
  for _ in 0..2 { tab.click("Start over") }
  expect tab.value("Width") == "301" and tab.count(css("[data-kind=error]")) == 1
  tab.set_storage_full(false)
  tab.click("Start over")
  expect saved_widths(tab)[..2] == ["297", "301"]
}

test "a tab that couldn't save can start over once there's room, and keeps another tab's designs" {
  tab = open_tab(link_to(301))
  tab.set_storage_full(true)
  tab.click("Start over")
  tab.set_storage_full(false)
  other = open_tab(link_to(400))
  other.visit(link_to(401))
  tab.click("Start over")
  expect saved_widths(tab) == ["297", "401", "400", "301", "297"]
}

test "a browser that can save nothing still opens a link, starts over and goes back" {
  tab = open_blank_tab()
  tab.set_storage_full(true)
  tab.visit(link_to(400))
  expect inside_widths(tab) == ["134", "134", "132"]
  tab.click("Start over")
  expect inside_widths(tab) == ["99.5", "99.5", "98"]
  tab.click("Earlier designs")
  tab.click("Roll fold, 3 panels, 400 × 210 mm, 150 gsm")
  expect inside_widths(tab) == ["134", "134", "132"]
}

test "an edit that can be saved doesn't finish a replacement that couldn't" {
  tab = open_tab(link_to(301))
  tab.set_storage_full(true)
  tab.visit(link_to(400))
  tab.set_storage_full(false)
  enter(tab, "Bleed", "4")
  expect saved_widths(tab).has("301")
}

test "full storage doesn't stop a link when all that's saved is the starting design" {
  tab = open_tab(link_to(301))
  tab.click("Start over")
  tab.set_storage_full(true)
  tab.visit(link_to(400))
  expect inside_widths(tab) == ["134", "134", "132"]
}

test "a refusal shows even while a warning about another tab is waiting" {
  tab = open_tab(link_to(301))
  _ = open_tab(link_to(400))
  tab.set_storage_full(true)
  tab.click("Start over")
  expect tab.is_visible("Another tab opened a different design, which now shows here too.")
  expect tab.is_visible(
    "Your design wasn’t replaced, because this browser’s storage is too full to keep a copy."
  )
}

type Step = edit_width | open_link | start_over | undo | go_back | reload | pause

// A design may only leave the storage once its own width has been edited, or if it's the default.
// `number` counts the steps, and gives each new design a width of its own.
fn step_without_loss(tab: BrowserTab, step: Step, number: Int, edit edited: List<Text>) {
  before = saved_widths(tab)
  match step {
    :edit_width => {
      edited.push(tab.value("Width"))
      enter(tab, "Width", typed_width(number))
    }
    :open_link => tab.visit(link_to(400 + number))
    :start_over => if tab.is_enabled("Start over") { tab.click("Start over") }
    :undo => if tab.is_visible("Undo") {
      tab.press("f8")
      tab.press("enter")
    }
    :go_back => if tab.is_visible("Earlier designs") {
      tab.press_in("Earlier designs", "enter")
      tab.press("enter")
    }
    :reload => tab.reload()
    :pause => wait(1m)
  }

  after = saved_widths(tab)
  expect before.filter(it => not after.has(it) and not edited.has(it) and it != "297") == []
}

fn typed_width(number: Int) -> Text { "{302 + number}" }

type StepsInTwoTabs = List<(Step, Bool)> where it.size <= 8

test "whatever's done in two tabs, a design is kept until it's edited" (steps: StepsInTwoTabs) {
  set_time_limit(120s)
  (first, second) = (open_tab("/"), open_tab("/"))
  var edited = List<Text>()
  for number, (step, is_in_second) in steps {
    tab = if is_in_second { second } else { first }
    step_without_loss(tab, step, number, edit edited)
    expect step != :edit_width or saved_widths(tab)[0] == typed_width(number)
  }
}

type StepsThatMayFail = List<(Step, Bool)> where it.size <= 5

test "whenever saving fails, a saved design is kept until it's edited" (steps: StepsThatMayFail) {
  set_time_limit(120s)
  tab = open_tab(link_to(301))
  var edited = List<Text>()
  for number, (step, is_full) in steps {
    tab.set_storage_full(is_full)
    step_without_loss(tab, step, number, edit edited)
  }
}

// A design takes about 300 characters, so the room runs out at each stage in turn.
test "however little room there is, a saved design is kept until it's edited" {
  set_time_limit(120s)
  tab = open_tab(link_to(301))
  fill_storage(tab, each(200, 450, 750, 1050, 1350))
  var edited = List<Text>()
  steps: List<Step> = [
    :start_over, :edit_width, :undo, :open_link, :edit_width, :go_back, :open_link, :reload,
    :open_link, :undo, :start_over, :edit_width, :go_back,
  ]
  for number, step in steps { step_without_loss(tab, step, number, edit edited) }
}
