import test_tabs { css, open_tab, role }

import ../page_helpers { enter, inside_widths, link_to, send_link_to_friend }

with test_tabs

test "a link opens the same design elsewhere, and edits there outlast a reload" {
  tab = open_tab("/")
  tab.type("Sheet size", "US Letter")
  tab.type("Envelope size", "US 6 × 9, 9 × 6 in: fits")
  friend = send_link_to_friend(tab)
  expect inside_widths(friend) == ["3.6875", "3.6875", "3.625"]
  expect friend.texts(css(".verdict")) == ["US 6 × 9 fits"]
  friend.click("Half")
  friend.reload()
  expect inside_widths(friend) == ["5.5", "5.5"]
}

test "a damaged link leaves the saved design alone" {
  tab = open_tab("/")
  tab.click("Half")
  damaged = each(`{"width":`, `{"width":5}`, `{"fold":{"style":"gate","panels":8}}`)
  link: Href = "/?design={damaged}"
  tab.visit("{link}")
  expect tab.is_visible("This link is damaged, so its design wasn’t opened.")
  expect inside_widths(tab) == ["148.5", "148.5"]
}

test "a design can be brought back long after starting over" {
  tab = open_tab("/")
  enter(tab, "Width", "301")
  tab.click("Start over")
  tab.reload()
  tab.click("Earlier designs")
  tab.click("Roll fold, 3 panels, 301 × 210 mm, 150 gsm")
  expect tab.value("Width") == "301" and not tab.is_visible("Earlier designs")
}

test "a link can be undone, and its design is then an earlier one" {
  tab = open_tab("/")
  enter(tab, "Width", "301")
  tab.visit(link_to(400))
  expect tab.is_visible("Opened the design in this link.")
  expect inside_widths(tab) == ["134", "134", "132"]
  tab.click("Undo")
  expect inside_widths(tab) == ["101", "101", "99"]
  tab.click("Earlier designs")
  linked = "Roll fold, 3 panels, 400 × 210 mm, 150 gsm"
  expect tab.texts(role(:menuitem)) == [linked]
  tab.click(linked)
  expect tab.is_visible("Went back to an earlier design.")
  tab.click("Copy link")
  expect tab.is_visible("Link copied.")
}
