import test_tabs { BrowserTab, css, open_tab, wait }
import ../page_helpers { enter, open_halved_menu, open_map, open_short_cover }

with test_tabs

// An element's coordinates in its drawing, to the nearest whole number.
fn coordinates(tab: BrowserTab, selector: Str, names: [Str]) -> Text {
  numbers =
    names.map(name => tab.attribute(css(selector), name)?.to_float() else panic("no number"))
  numbers.map(number => number.to_fixed(0)).join(" ")
}

// A sheet that's 270 mm wide is drawn at two units to the millimeter. Its panels are 91, 91 and 88.
test "the folds, safe areas and bleed are drawn where their figures say" {
  tab = open_tab("/")
  enter(tab, "Width", "270")
  enter(tab, "Tuck allowance", "3")
  expect coordinates(tab, ".outside line:first-of-type.crease", ["x1", "x2"]) == "176 176"
  expect coordinates(tab, ".inside line:last-of-type.crease", ["x1", "x2"]) == "364 364"
  sides = ["x", "y", "width", "height"]
  expect coordinates(tab, ".outside .panel-2 .safe", sides) == "10 10 156 400"
  expect coordinates(tab, ".inside .panel-2 .safe", sides) == "374 10 156 400"
  expect coordinates(tab, ".inside .panel-1 .paper", sides) == "182 0 182 420"
  expect coordinates(tab, ".inside .bleed", sides) == "-6 -6 552 432"
}

test "each row's panels and safe areas are drawn on their own side of the cross crease" {
  tab = open_tab("/")
  enter(tab, "Width", "270")
  enter(tab, "Tuck allowance", "3")
  tab.click("Halve first")
  sides = ["x", "y", "width", "height"]
  expect coordinates(tab, ".inside .panel:nth-of-type(3) .safe", sides) == "374 10 156 190"
  expect coordinates(tab, ".inside .panel:nth-of-type(6) .safe", sides) == "374 220 156 190"
  expect coordinates(tab, ".outside .panel:nth-of-type(4) .paper", sides) == "0 210 176 210"
  expect coordinates(tab, ".inside .bleed", sides) == "-6 -6 552 432"
}

fn shows_whole(tab: BrowserTab, face: Face) -> Bool {
  frame = tab.bounding_box(css(".{face.name} .zoomable-frame"))
  drawing = tab.bounding_box(css(".{face.name} svg[role=img]"))
  drawing.x > frame.x - 1.0
    and drawing.y > frame.y - 1.0
    and drawing.x + drawing.width < frame.x + frame.width + 1.0
    and drawing.y + drawing.height < frame.y + frame.height + 1.0
}

test "a face that's zoomed in is printed whole" {
  tab = open_tab("/")
  tab.click(css(".outside [aria-label='Zoom in']"))
  wait(1s)
  expect not shows_whole(tab, :outside)
  tab.set_printing(true)
  expect shows_whole(tab, :outside)
}

// Where each figure is on the paper, measured from the title.
fn printed_places(tab: BrowserTab) -> List<Text> {
  tab.set_printing(true)
  title = tab.bounding_box(css("h1"))
  figures = tab.bounding_boxes(css(".face .width, .face .position, .measurements td"))
  tab.set_printing(false)
  figures.map(it => "{(it.x - title.x).to_fixed(0)} {(it.y - title.y).to_fixed(0)}")
}

test "however a face is zoomed and moved, the printout stays the same" {
  set_time_limit(120s)
  face = each(Face.all)
  tab = open_tab("/")
  tab.resize(each(720, 1040), 900)
  untouched = printed_places(tab)
  expect untouched.size == 29
  for key in ["+", "right", "+", "down", "+", "left", "up", "-"] {
    tab.press_in(css(".{face.name} [tabindex='0']"), key)
    wait(1s)
    expect not shows_whole(tab, face)
    expect printed_places(tab) == untouched
  }
}

// The stretches of one kind, each by where its middle is on the trimmed sheet, in millimeters.
fn crease_middles(tab: BrowserTab, face: Face, kind: Str) -> List<Text> {
  sheet = tab.bounding_box(css(".{face.name} rect.bleed"))
  width = tab.value("Width").to_float() else panic("it's a number")
  height = tab.value("Height").to_float() else panic("it's a number")
  scale = (width + 6.0) / sheet.width
  tab.bounding_boxes(css(".{face.name} .crease.{kind}")).map(line => {
    x = trimmed_middle((line.x - sheet.x) * scale - 3.0, line.width * scale, width)
    y = trimmed_middle((line.y - sheet.y) * scale - 3.0, line.height * scale, height)
    "{x} {y}"
  })
}

fn trimmed_middle(start: F64, length: F64, side: F64) -> Text {
  middle = (max(start, 0.0) + min(start + length, side)) / 2.0
  ((middle * 4.0).round() / 4.0).to_fixed(2).replace(".00", "")
}

test "halved first, the cross crease bends one way, and the others change where they cross it" {
  tab = open_halved_menu()
  expect crease_middles(tab, :inside, "mountain") == ["100 105", "200 105"]
  expect crease_middles(tab, :inside, "valley")
    == ["100 315", "200 315", "50 210", "150 210", "248.50 210"]
  expect crease_middles(tab, :outside, "valley") == ["97 105", "197 105"]
  expect crease_middles(tab, :outside, "mountain")
    == ["97 315", "197 315", "48.50 210", "147 210", "247 210"]
}

test "halved last, it's the cross crease that changes" {
  tab = open_map("Zigzag", 4)
  expect crease_middles(tab, :inside, "valley")
    == ["105 74.25", "315 74.25", "105 222.75", "315 222.75", "52.50 148.50", "262.50 148.50"]
  expect crease_middles(tab, :inside, "mountain")
    == ["210 74.25", "210 222.75", "157.50 148.50", "367.50 148.50"]
}

test "both faces name the panels by their rows, and measure the rows from the top" {
  tab = open_halved_menu()
  expect tab.texts(css(".outside .letter")) == ["C1", "B1", "A1", "C2", "B2", "A2"]
  expect tab.texts(css(".inside .letter")) == ["A1", "B1", "C1", "A2", "B2", "C2"]
  expect tab.texts(css(".outside .role"))
    == ["Tucks in", "Inner page", "Inner page", "Tucks in", "Back cover", "Front cover"]
  enter(tab, "Height", "297.01")
  for face in Face.all {
    expect tab.texts(css(".{face.name} .height")) == ["148.5", "148.51"]
    expect tab.texts(css(".{face.name} .from-top")) == ["0", "148.5", "297.01 mm"]
  }
}

fn marked(tab: BrowserTab, face: Face) -> List<Text> {
  tagged = tab.texts(css(".{face.name} .words:has(.upside-down) .letter"))
  expect tab.texts(css(".{face.name} .letter[transform^='rotate(180']")) == tagged
  tagged
}

test "halved first, the outside's top row is marked upside down" {
  tab = open_halved_menu()
  expect marked(tab, :outside) == ["C1", "B1", "A1"] and marked(tab, :inside).is_empty()
  expect tab.texts(css(".turned-list strong")) == ["Upside down on the outside: C1, B1, A1."]
  tab.click("None")
  expect tab.count(css(".upside-down, .turned-list")) == 0
}

test "halved last, only the back cover is" {
  tab = open_map("Zigzag", 4)
  expect marked(tab, :outside) == ["A1"] and marked(tab, :inside).is_empty()
  tab.click("Gate")
  expect marked(tab, :outside) == ["B1"]
  tab.click("3 panels")
  expect marked(tab, :outside) == ["C1", "A1"]
}

// Inches make the longest figures.
fn open_sixteen_panels(height: Str) -> BrowserTab {
  tab = open_map("Zigzag", 8)
  tab.click("Halve first")
  enter(tab, "Height", height)
  tab.click("in")
  tab
}

test "on a phone, 16 panels' words and figures keep clear of each other" {
  set_time_limit(120s)
  tab = open_sixteen_panels(each("50.8", "297", "1524"))
  tab.resize(340, 700)
  expect not tab.overflows_horizontally(css("html"))
  boxes = tab.bounding_boxes(css(".outside svg[role=img] text"))
  expect boxes.size == 62
  for i, one in boxes { expect not boxes[..i].any(other => one.overlaps(other)) }
}

// This is what's inside the margins of both A4 and US Letter.
test "a halved face fits on a printed page, and the table keeps its columns" {
  set_time_limit(120s)
  tab = open_sixteen_panels("650")
  tab.resize(718, 980)
  tab.set_printing(true)
  expect tab.bounding_boxes(css(".face")).all(it => it.height < 900.0)
  cells = tab.bounding_boxes(css(".measurements td"))
  expect cells.size == 96 and cells.all(it => it.x + it.width <= 718.0)
}

test "a very narrow cover's name and figures can still be read" {
  set_time_limit(120s)
  tab = open_short_cover("Zigzag", "12")
  tab.click("8 panels")
  enter(tab, "Width", "100")
  tab.click(each("mm", "in"))
  expect tab.count(css(".panel ~ .words")) == 16 and tab.count(css(".words ~ .panel")) == 0
  for face in Face.all {
    drawing = tab.bounding_box(css(".{face.name} svg[role=img]"))
    boxes = tab.bounding_boxes(css(".{face.name} .position, .{face.name} .width"))
    expect boxes.size == 17 and boxes.all(it => it.y + it.height <= drawing.y + drawing.height)
    for i, one in boxes { expect not boxes[..i].any(other => one.overlaps(other)) }
  }
}

test "a very tall sheet's captions say that it isn't to scale, and no envelope takes it" {
  tab = open_tab("/")
  captions: List<Text> = ["Outside the front of the sheet", "Inside the back of the sheet"]
  expect tab.texts(css(".face figcaption")) == captions
  enter(tab, "Height", "1000")
  expect tab.texts(css(".face figcaption"))
    == captions.map(caption => "{caption}, with its height not to scale")
  expect tab.texts(css(".verdict")) == ["C4 doesn’t fit"]
  expect tab.texts(css(".gaps .danger")) == ["Along the folds: it needs 679.39 mm more room."]
}
