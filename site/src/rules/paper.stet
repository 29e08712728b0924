// The sheet sizes and papers to choose from.
import ./length { Unit, inch }

// The limits are wide enough for anything that a print shop folds, and still catch a slipped digit.
pub type Side = Int where 2 * inch <= it <= 60 * inch
pub type Thickness = Int where inch / 1000 <= it <= inch / 20
pub type Grammage = Int where 30 <= it <= 600

pub table SheetSize | label: Str   | long: Side  | short: Side | unit: Unit {
  a5                | "A5"         | 210_000_000 | 148_000_000 | :millimeters
  a4                | "A4"         | 297_000_000 | 210_000_000 | :millimeters
  a3                | "A3"         | 420_000_000 | 297_000_000 | :millimeters
  letter            | "US Letter"  | 279_400_000 | 215_900_000 | :inches
  legal             | "US Legal"   | 355_600_000 | 215_900_000 | :inches
  tabloid           | "US Tabloid" | 431_800_000 | 279_400_000 | :inches
}

// These thicknesses are typical, and vary from one mill to the next.
pub table Stock | label: Str                          | grammage: Grammage | thickness: Thickness {
  office        | "Office, 80 gsm"                    | 80                 | 100_000
  gloss         | "Gloss, 118 gsm (80 lb text)"       | 118                | 100_000
  uncoated      | "Uncoated, 120 gsm"                 | 120                | 150_000
  silk          | "Silk, 150 gsm (100 lb text)"       | 150                | 130_000
  heavy_silk    | "Silk, 200 gsm"                     | 200                | 180_000
  silk_card     | "Silk card, 270 gsm (100 lb cover)" | 270                | 270_000
  uncoated_card | "Uncoated card, 350 gsm"            | 350                | 420_000
}
