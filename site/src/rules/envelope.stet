// Standard envelopes, and whether a folded piece goes into one.
import json { Json }

import ./length { Unit }
import ./paper { Side }

// `unit` is what the size is defined in, which also says where in the world it's sold.
pub table Envelope | label: Str  | long: Side  | short: Side | unit: Unit {
  c7               | "C7"        | 114_000_000 | 81_000_000  | :millimeters
  c6               | "C6"        | 162_000_000 | 114_000_000 | :millimeters
  square           | "Square"    | 155_000_000 | 155_000_000 | :millimeters
  dl               | "DL"        | 220_000_000 | 110_000_000 | :millimeters
  c65              | "C6/5"      | 229_000_000 | 114_000_000 | :millimeters
  c5               | "C5"        | 229_000_000 | 162_000_000 | :millimeters
  c4               | "C4"        | 324_000_000 | 229_000_000 | :millimeters
  us_a2            | "US A2"     | 146_050_000 | 111_125_000 | :inches
  us_a7            | "US A7"     | 184_150_000 | 133_350_000 | :inches
  us_10            | "US #10"    | 241_300_000 | 104_775_000 | :inches
  us_6_by_9        | "US 6 × 9"  | 228_600_000 | 152_400_000 | :inches
  us_9_by_12       | "US 9 × 12" | 304_800_000 | 228_600_000 | :inches
}

pub Envelope is Json

// What goes in the envelope, in ticks. Its creases run along its height.
pub data Piece { width: Int, height: Int, thickness: Int }

// One direction in the envelope. `spare` is what's left of `room` with the piece in it.
pub data Gap { room: Int, spare: Int, is_clear: Bool }

// `across` is the direction of the piece's width, and `along` that of its height.
pub data Fit { across: Gap, along: Gap }

pub fn Fit.passes(self) -> Bool { @across.is_clear and @along.is_clear }
pub fn Fit.long_side(self) -> Int { max(@across.room, @along.room) }
pub fn Fit.short_side(self) -> Int { min(@across.room, @along.room) }

// An envelope is a flat sleeve, so it gets smaller each way by the thickness of what's in it.
pub spec fn has_clearance(piece: Piece, across: Int, along: Int, clearance: Int) -> Bool {
  piece.width + piece.thickness + clearance <= across
    and piece.height + piece.thickness + clearance <= along
}

// A piece may go in either way round.
pub spec fn goes_in(piece: Piece, one_side: Int, other_side: Int, clearance: Int) -> Bool {
  has_clearance(piece, one_side, other_side, clearance)
    or has_clearance(piece, other_side, one_side, clearance)
}

// Whether each direction's figures are right, since the page reports them one by one.
pub spec fn reports_gaps(fit: Fit, piece: Piece, clearance: Int) -> Bool {
  fit.across.spare + piece.width + piece.thickness == fit.across.room
    and fit.along.spare + piece.height + piece.thickness == fit.along.room
    and fit.across.is_clear == (fit.across.spare >= clearance)
    and fit.along.is_clear == (fit.along.spare >= clearance)
}

// Tries the piece with its long side along the envelope's, which is never the worse way round.
pub fn try_fit(piece: Piece, one_side: Int, other_side: Int, clearance: Int) -> Fit {
  // It passes just when there's clearance in both directions, one way round or the other.
  claim result.passes() == goes_in(piece, one_side, other_side, clearance)
  claim result.long_side() == max(one_side, other_side)
  claim result.short_side() == min(one_side, other_side)
  claim reports_gaps(result, piece, clearance)

  (long, short) = (max(one_side, other_side), min(one_side, other_side))
  (across, along) = if piece.width > piece.height { (long, short) } else { (short, long) }
  Fit {
    across: gap(across, piece.width + piece.thickness, clearance),
    along: gap(along, piece.height + piece.thickness, clearance),
  }
}

fn gap(room: Int, used: Int, clearance: Int) -> Gap {
  Gap { room, spare: room - used, is_clear: room - used >= clearance }
}
