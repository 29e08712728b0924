// A style together with its cross fold: which way each stretch of crease bends, and how the panels
// of both rows stack.
import json { Json }

import ./fold { Fold, letter }

pub table CrossFold | label: Str {
  uncrossed         | "None"
  halve_first       | "Halve first"
  halve_last        | "Halve last"
}

pub CrossFold is Json

// The bottom row bends as a whole sheet does, so a sheet with no cross fold is all bottom row.
pub table Row | label: Str | number: Int {
  top         | "Top"      | 1
  bottom      | "Bottom"   | 2
}

pub fn CrossFold.is_halved(self) -> Bool { self != :uncrossed }

pub fn CrossFold.rows(self) -> List<Row> {
  if @is_halved() { [:top, :bottom] } else { [:bottom] }
}

pub data Folding { fold: Fold, cross: CrossFold = :uncrossed }

pub fn Folding.title(self) -> Text {
  if @cross.is_halved() { "{@fold.title()}, {@cross.label.lower_ascii()}" } else { @fold.title() }
}

// A panel has the same name on both faces.
pub fn CrossFold.panel_name(self, panel: Int, row: Row) -> Text {
  if @is_halved() { "{letter(panel)}{row.number}" } else { letter(panel) }
}

// Whether a panel's inside faces up, when the folded piece is on a table with its cover up. Every
// crease turns the paper over. A's outside is up, except in a closed gate, whose cover is B.
pub fn Folding.is_inside_up(self, panel: Int, row: Row) -> Bool {
  is_closed_gate = @fold.style == :gate and @fold.panels == 4
  in_bottom_row = (panel % 2 == 1) != is_closed_gate
  in_bottom_row == (row == :bottom)
}

// Whether one row's stretch of a style's crease closes the inside face on itself. Halved first, the
// rows bend together while they're face to face, so they bend opposite ways.
pub fn Folding.is_valley(self, crease: Int, row: Row) -> Bool {
  @fold.is_valley(crease) != (@cross == :halve_first and row == :top)
}

// The same for one panel's stretch of the cross crease. Halved last, each panel closes whichever of
// its faces was toward the table.
pub fn Folding.is_cross_valley(self, panel: Int) -> Bool {
  @cross == :halve_first or not @is_inside_up(panel, :bottom)
}

// How many panels lie under this one, when the folded piece is on a table with its cover up.
pub fn Folding.layer(self, panel: Size, row: Row) -> Int {
  claim never panics

  in_style = @fold.layer(panel)
  match @cross {
    :uncrossed => in_style
    :halve_first => 2 * in_style + if @is_inside_up(panel, row) { 0 } else { 1 }
    :halve_last => @fold.layers() + if row == :bottom { in_style } else { -1 - in_style }
  }
}

// How many thicknesses of paper the finished piece has.
pub fn Folding.layers(self) -> Int {
  claim result == @fold.layers() * if @cross == :uncrossed { 1 } else { 2 }
  claim every row in @cross.rows() {
    every panel in 0..@fold.panels { 0 <= @layer(panel, row) < result }
  }

  if @cross.is_halved() { 2 * @fold.layers() } else { @fold.layers() }
}

// Every panel with its row, in the order of their names: A1, B1, and then A2, B2.
pub fn Folding.panels(self) -> List<(Int, Row)> {
  @cross.rows().flat_map(row => List.filled_by(@fold.panels, panel => (Int(panel), row)))
}

// The panels' names, from the cover down to the table.
pub fn Folding.stack(self) -> List<Text> {
  from_top = @panels().sorted_by(((panel, row)) => -@layer(panel, row))
  from_top.map(((panel, row)) => @cross.panel_name(panel, row))
}
