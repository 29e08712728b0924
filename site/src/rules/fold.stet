// The fold styles: which way each crease bends, how the panels stack, and which ones tuck in.
//
// Panels are numbered from 0, left to right on the inside of the open sheet. Crease 0 is between
// panels 0 and 1, and so on.
import json { Json }

pub type PanelCount = Int where 2 <= it <= 8
pub type PanelIndex = Int where 0 <= it < 8

pub table Style | label: Str        | fewest: PanelCount | most: PanelCount {
  half          | "Half"            | 2                  | 2
  roll          | "Roll"            | 3                  | 6
  zigzag        | "Zigzag"          | 3                  | 8
  gate          | "Gate"            | 3                  | 4
  parallel      | "Double parallel" | 4                  | 4
  wrapped       | "Wrapped zigzag"  | 5                  | 8
}

// A gate's flaps have to match, so neither can stop short.
pub fn Style.takes_short_cover(self) -> Bool { self != :gate }

pub data Fold { style: Style, panels: PanelCount } where style.fewest <= panels <= style.most

pub Style is Json
pub Fold is Json

pub fn Fold.title(self) -> Text { "{@style.label} fold, {@panels} panels" }

// The fold in this style whose number of panels is nearest to the one that's wanted.
pub fn Style.with_panels(self, wanted: Int) -> Fold {
  Fold { style: self, panels: wanted.clamp(@fewest, @most) }
}

// Whether a crease closes the inside face on itself. Seen from the outside, it's then a mountain.
pub fn Fold.is_valley(self, crease: Int) -> Bool {
  match @style {
    :half | :roll | :gate => true
    :zigzag => crease % 2 == 0
    :parallel | :wrapped => crease == 0 or crease % 2 == 1
  }
}

// How many panels lie under this one, when the folded piece is on a table with its cover up.
pub fn Fold.layer(self, panel: Size) -> Int {
  claim never panics

  match @style {
    :half | :zigzag => @panels - 1 - panel
    :roll => if panel % 2 == 1 { panel / 2 } else { @panels - 1 - panel / 2 }
    :gate => if @panels == 3 { (panel + 1) % 2 } else { (panel + 2) % 4 }
    :parallel | :wrapped => if panel == 0 { @panels - 1 } else { panel - 1 }
  }
}

// How many thicknesses of paper the folded piece has. An open gate's flaps lie side by side.
pub fn Fold.layers(self) -> Int {
  claim every panel in 0..@panels { 0 <= @layer(panel) < result }
  claim @layer(0) == result - 1 or @layer(1) == result - 1

  if @style == :gate and @panels == 3 { 2 } else { @panels }
}

// How many allowances a panel has to give up, which is 0 for one that doesn't tuck in.
pub fn Fold.depth(self, panel: Size) -> Int {
  claim never panics

  match @style {
    :half | :zigzag => 0
    :roll => max(panel - 1, 0)
    :gate => if panel == 0 or panel == @panels - 1 { 1 } else { 0 }
    :parallel | :wrapped => if panel >= 2 { 1 } else { 0 }
  }
}

pub fn Fold.tucks_inside(self, inner: Size, outer: Size) -> Bool {
  // Layout's claims call this, and would say nothing about a pair for which it panicked.
  claim never panics

  @depth(inner) > @depth(outer)
}

pub fn Fold.has_tucks(self) -> Bool { @depth(@panels - 1) > 0 }

// Whether a crease bends around a panel, which would buckle if it reached that far. This comes from
// the way that the paper stacks, and not from `depth`, so each is a check on the other.
pub spec fn wraps_around(fold: Fold, crease: PanelIndex, panel: PanelIndex) -> Bool {
  (one, other) = (fold.layer(crease), fold.layer(crease + 1))
  min(one, other) < fold.layer(panel) < max(one, other)
}

// The cover that spans the whole folded piece, unless it's made to stop short.
pub spec fn full_cover(fold: Fold) -> Int {
  claim fold.layer(result) == 0 or fold.layer(result) == fold.layers() - 1

  if fold.style == :gate { 1 } else { 0 }
}

// A panel has the same letter on both faces.
pub fn letter(panel: Int) -> Str { "ABCDEFGH"[panel..panel + 1] }
