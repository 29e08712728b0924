fn band(carrier: Carrier, item: Item) -> Text { carrier.band_for(item)?.name else "none" }

test "going over any one limit moves a letter up a band" {
  expect band(:royal_mail, metric(240, 165, 5, 100)) == "Letter, up to 100 g"
  expect band(:royal_mail, metric(241, 165, 5, 100)) == "Large Letter, up to 100 g"
  expect band(:royal_mail, metric(240, 166, 5, 100)) == "Large Letter, up to 100 g"
  expect band(:royal_mail, metric(240, 165, 6, 100)) == "Large Letter, up to 100 g"
  expect band(:royal_mail, metric(240, 165, 5, 101)) == "Large Letter, up to 250 g"
  expect band(:royal_mail, metric(240, 165, 5, 751)) == "none"
}

test "USPS goes by the ounce, and has a smallest size" {
  number_10 = metric(241, 105, 1, 0)
  expect band(:usps, Item { ..number_10, weight: 283 }) == "Letter, up to 1 oz"
  expect band(:usps, Item { ..number_10, weight: 284 }) == "Letter, up to 2 oz"
  expect band(:usps, Item { ..number_10, weight: 993 }) == "Large envelope, up to 4 oz"
  expect band(:usps, metric(305, 229, 1, 20)) == "Large envelope, up to 1 oz"
  expect band(:usps, metric(114, 81, 1, 10)) == "none"
}

test "a square envelope isn't a Standardbrief" {
  expect band(:deutsche_post, metric(220, 110, 1, 20)) == "Standardbrief, up to 20 g"
  expect band(:deutsche_post, metric(220, 110, 1, 21)) == "Kompaktbrief, up to 50 g"
  expect band(:deutsche_post, metric(150, 125, 1, 10)) == "Großbrief, up to 500 g"
}

// Limits are in tenths of a gram. A tenth more has to reach the next band, or none after the last.
fn expect_weight_bands(carrier: Carrier, item: Item, limits: [(Int, Text)]) {
  for i, (limit, name) in limits {
    next = if limits.get(i + 1) is some((_, dearer)) { dearer } else { "none" }
    expect band(carrier, Item { ..item, weight: limit }) == name
    expect band(carrier, Item { ..item, weight: limit + 1 }) == next
  }
}

test "each of Royal Mail's and Deutsche Post's bands ends at its weight" {
  dl = metric(220, 110, 1, 0)
  expect_weight_bands(:royal_mail, dl, [
    (1000, "Letter, up to 100 g"),
    (2500, "Large Letter, up to 250 g"),
    (5000, "Large Letter, up to 500 g"),
    (7500, "Large Letter, up to 750 g"),
  ])
  expect_weight_bands(:deutsche_post, dl, [
    (200, "Standardbrief, up to 20 g"),
    (500, "Kompaktbrief, up to 50 g"),
    (5000, "Großbrief, up to 500 g"),
    (10_000, "Maxibrief, up to 1000 g"),
  ])
}

// An ounce is 28.3495 g.
test "each of USPS's bands ends at its weight" {
  expect_weight_bands(:usps, metric(241, 105, 1, 0), [
    (283, "Letter, up to 1 oz"),
    (566, "Letter, up to 2 oz"),
    (850, "Letter, up to 3 oz"),
    (992, "Letter, up to 3.5 oz"),
    (1133, "Large envelope, up to 4 oz"),
    (1417, "Large envelope, up to 5 oz"),
    (1700, "Large envelope, up to 6 oz"),
    (1984, "Large envelope, up to 7 oz"),
    (2267, "Large envelope, up to 8 oz"),
    (2551, "Large envelope, up to 9 oz"),
    (2834, "Large envelope, up to 10 oz"),
    (3118, "Large envelope, up to 11 oz"),
    (3401, "Large envelope, up to 12 oz"),
    (3685, "Large envelope, up to 13 oz"),
  ])
}

// The band of an item, and its bands if it were a hair longer, wider or thicker.
fn bands_around(carrier: Carrier, item: Item) -> List<Text> {
  items = [
    item,
    Item { ..item, long: item.long + 1 },
    Item { ..item, short: item.short + 1 },
    Item { ..item, thickness: item.thickness + 1 },
  ]
  items.map(it => "{band(carrier, it).cut(',').0}")
}

test "each band ends at its size" {
  expect bands_around(:royal_mail, metric(353, 250, 25, 10))
    == ["Large Letter", "none", "none", "none"]

  // These are 11½ × 6⅛ × ¼ in, and 15 × 12 × ¾ in.
  letter = Item { long: 292_100_000, short: 155_575_000, thickness: 6_350_000, weight: 100 }
  flat = Item { long: 381_000_000, short: 304_800_000, thickness: 19_050_000, weight: 100 }
  expect bands_around(:usps, letter)
    == ["Letter", "Large envelope", "Large envelope", "Large envelope"]
  expect bands_around(:usps, flat) == ["Large envelope", "none", "none", "none"]

  expect bands_around(:deutsche_post, metric(235, 125, 5, 10))
    == ["Standardbrief", "Großbrief", "Großbrief", "Kompaktbrief"]
  expect bands_around(:deutsche_post, metric(235, 125, 10, 10))
    == ["Kompaktbrief", "Großbrief", "Großbrief", "Großbrief"]
  expect bands_around(:deutsche_post, metric(353, 250, 20, 10))
    == ["Großbrief", "none", "none", "Maxibrief"]
  expect bands_around(:deutsche_post, metric(353, 250, 50, 10))
    == ["Maxibrief", "none", "none", "none"]
}

test "a letter can be too small in either direction, or too square" {
  smallest = Item { long: 127_000_000, short: 88_900_000, thickness: millimeter, weight: 100 }
  expect band(:usps, smallest) == "Letter, up to 1 oz"
  expect band(:usps, Item { ..smallest, long: smallest.long - 1 }) == "none"
  expect band(:usps, Item { ..smallest, short: smallest.short - 1 }) == "none"
  for (long, short) in [(140, 90), (140, 100)] {
    expect band(:deutsche_post, metric(long, short, 1, 10)) == "Standardbrief, up to 20 g"
  }

  for (long, short) in [(139, 90), (140, 89), (140, 101)] {
    expect band(:deutsche_post, metric(long, short, 1, 10)) == "Großbrief, up to 500 g"
  }
}

fn cautions(carrier: Carrier, item: Item) -> List<Text> {
  (carrier.band_for(item) else panic("it has a band")).cautions(item)
}

test "the last tenth of a band's weight gets a caution" {
  expect cautions(:royal_mail, metric(220, 110, 1, 90)).is_empty()
  expect cautions(:royal_mail, metric(220, 110, 1, 91))
    == ["It’s close to the weight limit, so a real one may be over."]
}

test "a USPS letter costs extra unless it's 1.3 to 2.5 times as long as it's high" {
  expect cautions(:usps, metric(each(130, 250), 100, 1, 10)).is_empty()
  odd = metric(each(129, 251), 100, 1, 10)
  expect cautions(:usps, odd) == ["USPS charges extra for a letter of this shape."]
  expect cautions(:royal_mail, odd).is_empty()
}
