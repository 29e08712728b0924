import test_tabs { BrowserTab, css, open_tab, wait }

with test_tabs

fn shows_whole(tab: BrowserTab, face: Face) -> Bool {
  frame = tab.bounding_box(css(".{face.name} .zoomable-frame"))
  drawing = tab.bounding_box(css(".{face.name} svg[role=img]"))
  drawing.x > frame.x - 1.0
    and drawing.y > frame.y - 1.0
    and drawing.x + drawing.width < frame.x + frame.width + 1.0
    and drawing.y + drawing.height < frame.y + frame.height + 1.0
}

test "a face that's zoomed in is printed whole" {
  tab = open_tab("/")
  tab.click(css(".outside [aria-label='Zoom in']"))
  wait(1s)
  expect not shows_whole(tab, :outside)
  tab.set_printing(true)
  expect shows_whole(tab, :outside)
}
