import test_tabs { css, open_tab }

import ../page_helpers { enter, inside_widths, send_link_to_friend }

with test_tabs

test "a link opens the same design elsewhere, and edits there outlast a reload" {
  tab = open_tab("/")
  tab.type("Sheet size", "US Letter")
  tab.type("Envelope size", "US 6 × 9, 9 × 6 in: fits")
  friend = send_link_to_friend(tab)
  expect inside_widths(friend) == ["3.6875", "3.6875", "3.625"]
  expect friend.texts(css(".verdict")) == ["US 6 × 9 fits"]
  friend.click("Half")
  friend.reload()
  expect inside_widths(friend) == ["5.5", "5.5"]
}

test "a damaged link leaves the saved design alone" {
  tab = open_tab("/")
  tab.click("Half")
  damaged = each(`{"width":`, `{"width":5}`, `{"fold":{"style":"gate","panels":8}}`)
  link: Href = "/?design={damaged}"
  tab.visit("{link}")
  expect tab.is_visible("This link is damaged, so its design wasn’t opened.")
  expect inside_widths(tab) == ["148.5", "148.5"]
}

test "a design can be brought back long after starting over" {
  tab = open_tab("/")
  enter(tab, "Width", "301")
  tab.click("Start over")
  tab.reload()
  tab.click("Earlier designs")
  tab.click("Roll fold, 3 panels, 301 × 210 mm, 150 gsm")
  expect tab.value("Width") == "301" and not tab.is_visible("Earlier designs")
}
