import ./fold { Fold }
import ./plan { plan_of }

pub fn mailing_of(design: Design) -> Mailing { pack(design, plan_of(design)) }

test "an A4 letter fold goes in a DL envelope" {
  mailing = mailing_of(Design {})
  expect mailing.envelope == Envelope.dl and mailing.fit.passes()
  expect mailing.piece == Piece { width: 9950, height: 21_000, thickness: 39 }
  expect (grams(mailing.flyers_weight), mailing.weight_text()) == ("9.4 g", "14.5 g")
}

test "a US Letter one goes in a #10" {
  var design = Design {}
  design.choose_sheet_size(:letter)
  expect mailing_of(design).envelope == Envelope.us_10
  expect mailing_of(design).weight_text() == "0.51 oz (14.4 g)"
}

test "a thick bundle needs a larger envelope" {
  mailing = mailing_of(Design { copies: 20 })
  expect mailing.piece.thickness == 780 and mailing.envelope == Envelope.c65
  expect grams(mailing.flyers_weight) == "187.2 g"
}

test "an open gate is two layers thick" {
  mailing = mailing_of(Design { fold: Fold { style: :gate, panels: 3 } })
  expect mailing.piece == Piece { width: 15_000, height: 21_000, thickness: 26 }
}

test "when nothing fits, the largest envelope fails" {
  mailing = mailing_of(Design { height: 400_000_000 })
  expect mailing.envelope == Envelope.c4 and not mailing.fit.passes()
}

expect (ounces(283), ounces(284)) == ("1.00 oz", "1.01 oz")
