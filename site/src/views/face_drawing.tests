import test_tabs { BrowserTab, css, open_tab, wait }

with test_tabs

fn shows_whole(tab: BrowserTab, face: Face) -> Bool {
  frame = tab.bounding_box(css(".{face.name} .zoomable-frame"))
  drawing = tab.bounding_box(css(".{face.name} svg[role=img]"))
  drawing.x > frame.x - 1.0
    and drawing.y > frame.y - 1.0
    and drawing.x + drawing.width < frame.x + frame.width + 1.0
    and drawing.y + drawing.height < frame.y + frame.height + 1.0
}

test "a face that's zoomed in is printed whole" {
  tab = open_tab("/")
  tab.click(css(".outside [aria-label='Zoom in']"))
  wait(1s)
  expect not shows_whole(tab, :outside)
  tab.set_printing(true)
  expect shows_whole(tab, :outside)
}

// Where each figure is on the paper, measured from the title.
fn printed_places(tab: BrowserTab) -> List<Text> {
  tab.set_printing(true)
  title = tab.bounding_box(css("h1"))
  figures = tab.bounding_boxes(css(".face .width, .face .position, .measurements td"))
  tab.set_printing(false)
  figures.map(it => "{(it.x - title.x).to_fixed(0)} {(it.y - title.y).to_fixed(0)}")
}

test "however a face is zoomed and moved, the printout stays the same" {
  set_time_limit(120s)
  face = each(Face.all)
  tab = open_tab("/")
  tab.resize(each(720, 1040), 900)
  untouched = printed_places(tab)
  expect untouched.size == 29
  for key in ["+", "right", "+", "down", "+", "left", "up", "-"] {
    tab.press_in(css(".{face.name} [tabindex='0']"), key)
    wait(1s)
    expect not shows_whole(tab, face)
    expect printed_places(tab) == untouched
  }
}
