// The size and weight bands of domestic letters. Prices change too often to keep here.
import json { Json }

import ./length { inch, millimeter }

pub table Carrier | label: Str {
  royal_mail      | "Royal Mail"
  usps            | "USPS"
  deutsche_post   | "Deutsche Post"
}

pub Carrier is Json

// A filled envelope, in nanometers and tenths of a gram.
pub data Item { long: Int, short: Int, thickness: Int, weight: Int }

// What a band does about an envelope that its sorting machines can't handle.
pub type OddShape = accepted | surcharged | refused

pub data Band { name: Text, largest: Item, odd_shape: OddShape = :accepted }

fn metric(long: Int, short: Int, thickness: Int, grams: Int) -> Item {
  Item {
    long: long * millimeter,
    short: short * millimeter,
    thickness: thickness * millimeter,
    weight: grams * 10,
  }
}

fn royal_mail_bands() -> List<Band> {
  large = [100, 250, 500, 750].map(grams => Band {
    name: "Large Letter, up to {grams} g",
    largest: metric(353, 250, 25, grams),
  })

  [Band { name: "Letter, up to 100 g", largest: metric(240, 165, 5, 100) }] + large
}

fn from_half_ounces(count: Int) -> Int { count * 28_349_523 / 200_000 }

fn usps_bands() -> List<Band> {
  letter = Item { long: inch * 23 / 2, short: inch * 49 / 8, thickness: inch / 4, weight: 0 }
  flat = Item { long: inch * 15, short: inch * 12, thickness: inch * 3 / 4, weight: 0 }
  letters = [("1", 2), ("2", 4), ("3", 6), ("3.5", 7)].map(((ounces, halves)) => Band {
    name: "Letter, up to {ounces} oz",
    largest: Item { ..letter, weight: from_half_ounces(halves) },
    odd_shape: :surcharged,
  })

  flats = List.filled_by(13, i => Band {
    name: "Large envelope, up to {i + 1} oz",
    largest: Item { ..flat, weight: from_half_ounces(2 * (i + 1)) },
  })

  letters + flats
}

fn deutsche_post_bands() -> List<Band> {
  [
    Band {
      name: "Standardbrief, up to 20 g",
      largest: metric(235, 125, 5, 20),
      odd_shape: :refused,
    },
    Band {
      name: "Kompaktbrief, up to 50 g",
      largest: metric(235, 125, 10, 50),
      odd_shape: :refused,
    },
    Band { name: "Großbrief, up to 500 g", largest: metric(353, 250, 20, 500) },
    Band { name: "Maxibrief, up to 1000 g", largest: metric(353, 250, 50, 1000) },
  ]
}

// From the cheapest to the dearest.
fn Carrier.bands(self) -> List<Band> {
  match self {
    :royal_mail => royal_mail_bands()
    :usps => usps_bands()
    :deutsche_post => deutsche_post_bands()
  }
}

// Returns none for something that the carrier wouldn't take as a letter.
pub fn Carrier.band_for(self, item: Item) -> Band? {
  // The harm to rule out: buying stamps for a band that the letter is too large or too heavy for.
  claim if result is some(band) {
    item.long <= band.largest.long
      and item.short <= band.largest.short
      and item.thickness <= band.largest.thickness
      and item.weight <= band.largest.weight
  }

  if self == :usps and (item.long < 5 * inch or item.short < inch * 7 / 2) { return none }
  @bands().first_where(band => band.takes(item))
}

fn Band.takes(self, item: Item) -> Bool {
  if @odd_shape == :refused and not item.is_oblong() { return false }
  is_small_enough = item.long <= @largest.long and item.short <= @largest.short
  is_small_enough and item.thickness <= @largest.thickness and item.weight <= @largest.weight
}

// This is the shape that Deutsche Post's sorting machines need.
fn Item.is_oblong(self) -> Bool {
  @long >= 140 * millimeter and @short >= 90 * millimeter and 10 * @long >= 14 * @short
}

// Anything that could make it cost more than its band.
pub fn Band.cautions(self, item: Item) -> List<Text> {
  var found = List<Text>()
  if 10 * item.weight > 9 * @largest.weight {
    found.push("It’s close to the weight limit, so a real one may be over.")
  }

  is_machinable = 13 * item.short <= 10 * item.long <= 25 * item.short
  if @odd_shape == :surcharged and not is_machinable {
    found.push("USPS charges extra for a letter of this shape.")
  }

  found
}
