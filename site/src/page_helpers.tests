// The steps and readings that the page's tests share.
import test_tabs { BrowserTab, css, open_tab }

// An upright A3 sheet, halved and then rolled in three.
pub fn open_halved_menu() -> BrowserTab {
  tab = open_tab("/")
  enter(tab, "Height", "420")
  tab.click("Halve first")
  tab
}

// An A3 sheet on its side, folded in a style and then halved.
pub fn open_map(style: Str, panels: Int) -> BrowserTab {
  tab = open_tab("/")
  tab.type("Sheet size", "A3")
  tab.click("Halve last")
  tab.click(style)
  tab.click("{panels} panels")
  tab
}

pub fn open_short_cover(style: Str, figure: Str) -> BrowserTab {
  tab = open_tab("/")
  tab.click(style)
  enter(tab, "Short cover", figure)
  tab
}

// A link to the usual design on a sheet of this many millimeters.
pub fn link_to(width: Int) -> Text { "/?design=%7B%22width%22:{width}000000%7D" }

// Copies a tab's link, and opens it in a browser that has nothing saved.
pub fn send_link_to_friend(tab: BrowserTab) -> BrowserTab {
  tab.click("Copy link")
  link = tab.copied() else panic("nothing was copied")
  expect link.starts_with("http")
  open_tab("/?" + (link.cut('?').1 else ""), browser: "friend")
}

pub fn enter(tab: BrowserTab, field: Str, text: Str) {
  tab.type(field, text)
  tab.press_in(field, "enter")
}

pub fn copy_printers_note(tab: BrowserTab) -> Text {
  tab.click("Copy for your printer")
  tab.copied() else panic("nothing was copied")
}

pub fn inside_widths(tab: BrowserTab) -> List<Text> { tab.texts(css(".inside .width")) }
