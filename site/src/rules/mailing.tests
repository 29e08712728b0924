import ./fold { Fold }
import ./plan { plan_of }

pub fn mailing_of(design: Design) -> Mailing { pack(design, plan_of(design)) }

test "an A4 letter fold goes in a DL envelope" {
  mailing = mailing_of(Design {})
  expect mailing.envelope == Envelope.dl and mailing.fit.passes()
  expect mailing.piece == Piece { width: 9950, height: 21_000, thickness: 39 }
  expect (grams(mailing.flyers_weight), mailing.weight_text()) == ("9.4 g", "14.5 g")
}

test "a US Letter one goes in a #10" {
  var design = Design {}
  design.choose_sheet_size(:letter)
  expect mailing_of(design).envelope == Envelope.us_10
  expect mailing_of(design).weight_text() == "0.51 oz (14.4 g)"
}

test "a thick bundle needs a larger envelope" {
  mailing = mailing_of(Design { copies: 20 })
  expect mailing.piece.thickness == 780 and mailing.envelope == Envelope.c65
  expect grams(mailing.flyers_weight) == "187.2 g"
}

test "an open gate is two layers thick" {
  mailing = mailing_of(Design { fold: Fold { style: :gate, panels: 3 } })
  expect mailing.piece == Piece { width: 15_000, height: 21_000, thickness: 26 }
}

test "when nothing fits, the largest envelope fails" {
  mailing = mailing_of(Design { height: 400_000_000 })
  expect mailing.envelope == Envelope.c4 and not mailing.fit.passes()
}

test "each size is picked for the largest piece that it takes" {
  size = each(Envelope.all)
  (long, short) = (size.unit.ticks(size.long), size.unit.ticks(size.short))
  piece = Piece { width: short - 340, height: long - 340, thickness: 40 }
  expect smallest_for(piece, size.unit, 300) == size
}

test "the other unit's sizes are picked only if none of the unit's own fits" {
  metric = Design { height: 305_000_000 }
  expect mailing_of(metric).envelope == Envelope.c4 and mailing_of(metric).fit.passes()
  imperial = mailing_of(Design { ..metric, unit: :inches })
  expect imperial.envelope == Envelope.c4 and imperial.fit.passes()

  // A DL would take this one too, and is smaller.
  expect mailing_of(Design { unit: :inches }).envelope == Envelope.us_10
  too_tall = mailing_of(Design { unit: :inches, height: 400_000_000 })
  expect too_tall.envelope == Envelope.us_9_by_12 and not too_tall.fit.passes()
}

test "a chosen envelope is the one that's tried, whatever the unit and the custom size" {
  design = Design { envelope_width: 400_000_000, envelope_height: 400_000_000 }
  number_10 = mailing_of(Design { ..design, envelope: :standard(:us_10) })
  expect (number_10.fit.across.room, number_10.fit.along.room) == (10_478, 24_130)
  expect number_10.fit.passes()
  expect not mailing_of(Design { ..design, envelope: :standard(:c6) }).fit.passes()
}

fn passes_custom(envelope_width: Side, envelope_height: Side) -> Bool {
  mailing_of(Design { envelope: :custom, envelope_width, envelope_height, copies: 2 }).fit.passes()
}

// Two flyers of 99.5 × 210 mm are 0.78 mm thick, and need 3 mm more.
test "a typed envelope passes with exactly the clearance, whichever side is typed first" {
  expect passes_custom(103_280_000, 213_780_000) and passes_custom(213_780_000, 103_280_000)
  expect not passes_custom(103_270_000, 213_780_000) and not passes_custom(213_780_000, 103_270_000)
  expect not passes_custom(103_280_000, 213_770_000) and not passes_custom(213_770_000, 103_280_000)
}

test "what's posted is the envelope's size, with its own paper's thickness and weight added" {
  expect mailing_of(Design { copies: 2 }).as_posted()
    == Item { long: 220_000_000, short: 110_000_000, thickness: 1_230_000, weight: 239 }

  // The unit doesn't change what's in the envelope.
  expect mailing_of(Design { copies: 2, unit: :inches }).as_posted().thickness == 1_230_000
}

test "the largest and heaviest mailing can be weighed" {
  side: Side = 1_524_000_000
  mailing = mailing_of(Design { width: side, height: side, grammage: 600, copies: 20 })
  expect grams(mailing.flyers_weight) == "27871.0 g"
}

expect (ounces(283), ounces(284)) == ("1.00 oz", "1.01 oz")
