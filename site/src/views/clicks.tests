import test_tabs { BrowserTab, css, open_tab, wait }

import ../page_helpers { enter, inside_widths, open_short_cover }

with test_tabs

// A person's click takes long enough for the page to change between the press and the release.
fn click_slowly(tab: BrowserTab, control: Str) {
  tab.hover(control)
  tab.pointer_down()
  wait(80ms)
  tab.pointer_up()
}

test "the note is copied with an entry whose warning moves the button" {
  set_time_limit(120s)
  tab = open_tab("/")
  tab.resize(1400, 1000)
  tab.click("Zigzag")
  tab.click("7 panels")
  tab.click("Copy for your printer")
  wait(1m)
  before = tab.bounding_box("Copy for your printer")
  tab.type("Short cover", "10")
  click_slowly(tab, "Copy for your printer")
  expect not tab.bounding_box("Copy for your printer").overlaps(before)
  note = tab.copied() else panic("nothing was copied")
  expect note.contains("Folded: 43.86 × 210 mm") and note.contains("is 10.01 mm short")
  expect tab.is_visible("Measurements copied.")
  expect tab.is_visible("Many folding machines can’t make a panel under 38.1 mm wide.")
}

test "a template is downloaded once after an entry whose warning moves the button" {
  set_time_limit(120s)
  tab = open_tab("/")
  tab.resize(1400, 1000)
  before = tab.bounding_box("Outside template (SVG)")
  tab.type("Weight", "250")
  click_slowly(tab, "Outside template (SVG)")
  expect not tab.bounding_box("Outside template (SVG)").overlaps(before)
  expect tab.downloads().map(it => it.name) == ["roll-3-panels-outside.svg"]
  expect tab.is_visible("Paper this heavy can crack at a fold, so ask for it to be scored first.")
}

test "Turn takes an entry that clears a refusal, and then turns the sheet" {
  set_time_limit(120s)
  tab = open_short_cover("Roll", "26")
  tab.resize(1400, 1000)
  before = tab.bounding_box("Turn")
  expect tab.count(css(".field small")) == 1
  tab.type("Short cover", "10")
  click_slowly(tab, "Turn")
  expect not tab.bounding_box("Turn").overlaps(before)
  expect (tab.value("Width"), tab.value("Height")) == ("210", "297")
  expect tab.value("Short cover") == "10" and tab.count(css(".field small")) == 0
}

type Pointer = mouse | finger

fn click_with(tab: BrowserTab, pointer: Pointer, control: Str) {
  match pointer {
    :mouse => click_slowly(tab, control)
    :finger => tab.tap(control)
  }
}

// Nothing has to scroll in this window, which could hide a move.
fn open_tall_page() -> BrowserTab {
  tab = open_tab("/")
  tab.resize(1400, 2600)
  tab.set_reduced_motion(true)
  tab
}

// Taking this entry moves controls all over the page. It clears a refusal in the form, brings up a
// warning in the results, and adds Earlier designs to the toolbar.
fn type_upsetting_entry(tab: BrowserTab) {
  design = `{"width":260000000,"fold":{"style":"roll","panels":6}}`
  tab.store(:local, "design", design)
  tab.store(:local, "earlier", "\{\"designs\":[{design}]\}")
  tab.set_clipboard("")
  tab.visit("/")
  enter(tab, "Short cover", "26")
  tab.type("Short cover", "25")
  expect tab.count(css(".advice p")) == 0
}

// These are read from the page, so that one that's added later is tried too.
fn buttons_and_switches(tab: BrowserTab) -> List<Text> {
  shown = tab.screen().split('[').list()[1..].map(it => "{it.cut(']').0.replace(", on", "")}")
  shown.filter(it => not it.ends_with(", disabled") and shown.count(other => other == it) == 1)
}

// What a click leads to: the page, the focus, the clipboard, the zoom and any new files.
fn outcome(tab: BrowserTab, pointer: Pointer, control: Str) -> List<Text> {
  earlier_files = tab.downloads().size
  click_with(tab, pointer, control)
  wait(100ms)
  focus = if tab.count(css(":focus")) == 1 { tab.name_of(css(":focus")) } else { "" }
  drawing = tab.bounding_box(css(".outside svg[role=img]"))
  [tab.screen(), focus, tab.copied() else "", drawing.width.to_fixed(0)]
    + tab.downloads()[earlier_files..].map(it => it.text())
}

// The controls that don't do the same straight from a field as they do after Enter.
fn lost_controls(pointer: Pointer) -> List<Text> {
  tab = open_tall_page()
  type_upsetting_entry(tab)
  controls = buttons_and_switches(tab) + [
    css(".outside [aria-label='Zoom in']"),
    css("label:has([role=switch])"),
    css("label:has([aria-label=Bleed]) .muted"),
    "Height",
    "Clearance",
    "How far it’s folded",
  ]
  expect controls.size >= 34
  var lost = List<Text>()
  for control in controls {
    type_upsetting_entry(tab)
    tab.press_in("Short cover", "enter")
    expect tab.count(css(".advice p")) == 1
    after_enter = outcome(tab, pointer, control)
    type_upsetting_entry(tab)
    if outcome(tab, pointer, control) != after_enter { lost.push(control) }
  }

  lost
}

test "a click on any control takes a field's entry, and then does its job once" {
  set_time_limit(300s)
  expect lost_controls(:mouse) == []
}

test "a tap on any control takes a field's entry, and then does its job once" {
  set_time_limit(300s)
  expect lost_controls(:finger) == []
}

test "an entry that leaves no figures isn't followed by a copy or a download of the old ones" {
  set_time_limit(120s)
  tab = open_tall_page()
  tab.click("6 panels")
  enter(tab, "Tuck allowance", "10")
  tab.type("Width", "100")
  click_with(tab, each(Pointer.all), each("Copy for your printer", "Inside template (SVG)"))
  expect tab.is_visible("These panels don’t fit")
  expect tab.copied() is none and tab.downloads().is_empty()
}

test "a click after an entry that's refused does its job with the figure that's in use" {
  set_time_limit(120s)
  tab = open_tall_page()
  tab.type("Width", "3000")
  click_slowly(tab, "Copy for your printer")
  expect tab.texts(css(".field small")) == ["Can’t use “3000”. Enter 50.8 to 1524 mm."]
  expect tab.copied()?.contains("Trimmed sheet: 297 × 210 mm") == true
}

test "a press that's released off its button takes the entry, and does nothing else" {
  set_time_limit(120s)
  tab = open_tall_page()
  tab.type("Width", "300")
  tab.hover("Copy for your printer")
  tab.pointer_down()
  tab.hover(css("h1"))
  tab.pointer_up()
  expect tab.copied() is none and inside_widths(tab) == ["100.5", "100.5", "99"]
}
