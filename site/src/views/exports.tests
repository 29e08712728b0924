import test_tabs { css, open_tab }
import ../page_helpers { copy_printers_note, enter, open_halved_menu, open_map, open_short_cover }

with test_tabs

test "the printer gets both faces, with a figure that was still being typed" {
  tab = open_tab("/")
  tab.click("Double parallel")
  tab.type("Tuck allowance", "2")
  expect copy_printers_note(tab) == """
    Double parallel fold, 4 panels
    Trimmed sheet: 297 × 210 mm
    With 3 mm bleed: 303 × 216 mm
    Folded: 75.5 × 210 mm
    Paper: 150 gsm, 0.13 mm thick
    Tuck allowance: at least 2 mm

    Outside (front), from the left trimmed edge
    Panels: 73 mm, 73 mm, 75.5 mm, 75.5 mm
    Folds at: 73 mm (valley), 146 mm (mountain), 221.5 mm (mountain)

    Inside (back), from the left trimmed edge
    Panels: 75.5 mm, 75.5 mm, 73 mm, 73 mm
    Folds at: 75.5 mm (valley), 151 mm (valley), 224 mm (mountain)
    """
}

test "the printer is told which paper was chosen" {
  tab = open_tab("/")
  tab.type("Paper stock", "Uncoated card, 350 gsm")
  note = copy_printers_note(tab)
  expect note.contains("Paper: 350 gsm, 0.42 mm thick\nTuck allowance: at least 2.5 mm\n")
}

test "a thickness is shown and passed on to the micron" {
  tab = open_tab("/")
  enter(tab, "Thickness", "0.0041 in")
  expect tab.value("Thickness") == "0.104"
  expect copy_printers_note(tab).contains("Paper: 150 gsm, 0.104 mm thick\n")
  tab.click("in")
  expect tab.value("Thickness") == "0.0041"
  expect copy_printers_note(tab).contains("Paper: 150 gsm, 0.0041 in thick\n")
}

test "each template is at true size, with its own face's folds" {
  tab = open_tab("/")
  tab.click("Outside template (SVG)")
  tab.type("Sheet size", "US Letter")
  tab.click("Inside template (SVG)")
  files = tab.downloads()
  expect files.map(it => it.name) == ["roll-3-panels-outside.svg", "roll-3-panels-inside.svg"]
  (outside, inside) = (files[0].text(), files[1].text())
  expect outside.contains(`width="303mm" height="216mm" viewBox="0 0 30300 21600"`)
  expect outside.contains(`translate(300 300)`)
  expect outside.contains("<line x1='9800'") and outside.contains("<line x1='19750'")
  expect outside.contains("<rect x='500' y='500' width='8800' height='20000'>")
  expect outside.contains(">A: Front cover, 99.5 mm<")
  expect outside.contains("dasharray='600 100 100 100'") and inside.contains("dasharray='1182 788'")
  expect inside.contains(`width="11.25in" height="8.75in" viewBox="0 0 112500 87500"`)
  expect inside.contains("<line x1='36875'") and inside.contains("<line x1='73750'")
  expect inside.contains("<rect x='76250' y='2500' width='31250' height='80000'>")
  expect inside.contains(">A: Inner page, 3.6875 in<")
}

// The usual bleed and clearance are both 3 mm, so only an entered one tells them apart.
test "an entered bleed reaches the page, the note and the template" {
  tab = open_tab("/")
  enter(tab, "Bleed", "7")
  expect tab.is_visible("311 × 224 mm") and tab.is_visible("Bleed, 7 mm, trimmed off")
  note = copy_printers_note(tab)
  expect note.contains("Trimmed sheet: 297 × 210 mm\nWith 7 mm bleed: 311 × 224 mm\n")
  tab.click("Inside template (SVG)")
  template = tab.downloads()[0].text()
  expect template.contains(`width="311mm" height="224mm" viewBox="0 0 31100 22400"`)
  expect template.contains("translate(700 700)")
  expect template.contains("<rect x='-700' y='-700' width='31100' height='22400'>")
  expect template.contains("<rect x='0' y='0' width='29700' height='21000'>")
  expect template.contains("<line x1='9950' x2='9950' y1='-700' y2='21700'")
}

test "the printer gets a halved sheet's rows, the order of its folds, and every stretch" {
  tab = open_halved_menu()
  enter(tab, "Height", "420.01")
  expect copy_printers_note(tab) == """
    Roll fold, 3 panels, halve first
    Trimmed sheet: 297 × 420.01 mm
    With 3 mm bleed: 303 × 426.01 mm
    Folded: 100 × 210.01 mm
    Paper: 150 gsm, 0.13 mm thick
    Tuck allowance: at least 2 mm
    Rows: 210 mm at the top (row 1), 210.01 mm at the bottom (row 2)
    The cross fold comes first: the top half folds down, closing the inside.

    Outside (front), from the left trimmed edge
    Panels: 97 mm, 100 mm, 100 mm
    Named: C1, B1, A1 above, and C2, B2, A2 below
    Top row folds at: 97 mm (valley), 197 mm (valley)
    Bottom row folds at: 97 mm (mountain), 197 mm (mountain)
    Cross fold, 210 mm from the top trimmed edge: 0 to 97 mm (mountain), 97 to 197 mm (mountain), 197 to 297 mm (mountain)
    Upside down: C1, B1, A1

    Inside (back), from the left trimmed edge
    Panels: 100 mm, 100 mm, 97 mm
    Named: A1, B1, C1 above, and A2, B2, C2 below
    Top row folds at: 100 mm (mountain), 200 mm (mountain)
    Bottom row folds at: 100 mm (valley), 200 mm (valley)
    Cross fold, 210 mm from the top trimmed edge: 0 to 100 mm (valley), 100 to 200 mm (valley), 200 to 297 mm (valley)
    Upside down: nothing
    """
}

test "the printer is told when the cross fold comes last" {
  tab = open_map("Gate", 3)
  expect copy_printers_note(tab) == """
    Gate fold, 3 panels, halve last
    Trimmed sheet: 420 × 297 mm
    With 3 mm bleed: 426 × 303 mm
    Folded: 212 × 148.5 mm
    Paper: 150 gsm, 0.13 mm thick
    Tuck allowance: at least 1.5 mm
    Rows: 148.5 mm at the top (row 1), 148.5 mm at the bottom (row 2)
    The cross fold comes last: the top half folds behind, like a map.

    Outside (front), from the left trimmed edge
    Panels: 104 mm, 212 mm, 104 mm
    Named: C1, B1, A1 above, and C2, B2, A2 below
    Top row folds at: 104 mm (mountain), 316 mm (mountain)
    Bottom row folds at: 104 mm (mountain), 316 mm (mountain)
    Cross fold, 148.5 mm from the top trimmed edge: 0 to 104 mm (mountain), 104 to 316 mm (valley), 316 to 420 mm (mountain)
    Upside down: C1, A1

    Inside (back), from the left trimmed edge
    Panels: 104 mm, 212 mm, 104 mm
    Named: A1, B1, C1 above, and A2, B2, C2 below
    Top row folds at: 104 mm (valley), 316 mm (valley)
    Bottom row folds at: 104 mm (valley), 316 mm (valley)
    Cross fold, 148.5 mm from the top trimmed edge: 0 to 104 mm (valley), 104 to 316 mm (mountain), 316 to 420 mm (valley)
    Upside down: nothing
    """
}

test "a halved sheet's template has each stretch, out to the edge of the bleed" {
  tab = open_halved_menu()
  tab.click("Outside template (SVG)")
  file = tab.downloads()[0]
  expect file.name == "roll-3-panels-halve-first-outside.svg"
  (valley, mountain) = ("stroke-dasharray='300 200'", "stroke-dasharray='600 100 100 100'")
  template = file.text()
  expect template.split_text("<line ").list()[1..].map(it => "{it.cut('>').0}") == [
    "x1='9700' x2='9700' y1='-300' y2='21000' {valley}",
    "x1='19700' x2='19700' y1='-300' y2='21000' {valley}",
    "x1='9700' x2='9700' y1='21000' y2='42300' {mountain}",
    "x1='19700' x2='19700' y1='21000' y2='42300' {mountain}",
    "x1='-300' x2='9700' y1='21000' y2='21000' {mountain}",
    "x1='9700' x2='19700' y1='21000' y2='21000' {mountain}",
    "x1='19700' x2='30000' y1='21000' y2='21000' {mountain}",
  ]
}

fn labels(template: Str) -> List<Text> {
  template.split_text("<text ").list()[1..].map(it => "{(it.cut('>').1 else "").cut('<').0}")
}

test "a halved sheet's template has a safe area and a label for each panel" {
  tab = open_map("Gate", 3)
  tab.click("Outside template (SVG)")
  template = tab.downloads()[0].text()
  expect template.contains("<rect x='10900' y='500' width='20200' height='13850'>")
  expect template.contains("<rect x='10900' y='15350' width='20200' height='13850'>")
  expect labels(template) == [
    "↓ Upside down ↓", "C1: Back cover", "104 × 148.5 mm",
    "B1: Inner page", "212 × 148.5 mm",
    "↓ Upside down ↓", "A1: Back cover", "104 × 148.5 mm",
    "C2: Front cover", "104 × 148.5 mm",
    "B2: Inner page", "212 × 148.5 mm",
    "A2: Front cover", "104 × 148.5 mm",
  ]
}

test "the printer is told how short the cover really is, and not to fold it flush" {
  tab = open_short_cover("Half", "10.01")
  expect copy_printers_note(tab) == """
    Half fold, 2 panels
    Trimmed sheet: 297 × 210 mm
    With 3 mm bleed: 303 × 216 mm
    Folded: 153.51 × 210 mm
    Paper: 150 gsm, 0.13 mm thick
    The front cover is 10.02 mm short of the open edge. It’s meant to be, so don’t fold it flush.

    Outside (front), from the left trimmed edge
    Panels: 153.51 mm, 143.49 mm
    Folds at: 153.51 mm (mountain)

    Inside (back), from the left trimmed edge
    Panels: 143.49 mm, 153.51 mm
    Folds at: 143.49 mm (valley)
    """
}

test "the note says nothing of a short cover for a gate, or for one of 0" {
  (figure, style) = each(("10", "Gate"), ("0", "Half"))
  tab = open_short_cover("Half", figure)
  tab.click(style)
  expect not copy_printers_note(tab).contains("short")
}

test "the templates have a short cover's fold, safe area and width" {
  tab = open_short_cover("Half", "10")
  tab.click("Outside template (SVG)")
  tab.click("Inside template (SVG)")
  (outside, inside) = (tab.downloads()[0].text(), tab.downloads()[1].text())
  expect outside.contains("<line x1='15350'") and inside.contains("<line x1='14350'")
  expect outside.contains("<rect x='15850' y='500' width='13350' height='20000'>")
  expect labels(outside) == ["B: Back cover, 153.5 mm", "A: Front cover, 143.5 mm"]
}

test "with no bleed, the artwork and the template end at the trimmed edge" {
  tab = open_tab("/")
  enter(tab, "Bleed", "0")
  expect tab.texts(css(".facts dd"))[1] == "297 × 210 mm"
  expect copy_printers_note(tab).contains("\nWith 0 mm bleed: 297 × 210 mm\n")
  tab.click("Outside template (SVG)")
  template = tab.downloads()[0].text()
  expect template.contains(`width="297mm" height="210mm" viewBox="0 0 29700 21000"`)
  expect template.contains("<line x1='9800' x2='9800' y1='0' y2='21000'")
  expect template.contains("<line x1='19750' x2='19750' y1='0' y2='21000'")
}
