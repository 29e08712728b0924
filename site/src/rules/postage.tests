fn band(carrier: Carrier, item: Item) -> Text { carrier.band_for(item)?.name else "none" }

test "going over any one limit moves a letter up a band" {
  expect band(:royal_mail, metric(240, 165, 5, 100)) == "Letter, up to 100 g"
  expect band(:royal_mail, metric(241, 165, 5, 100)) == "Large Letter, up to 100 g"
  expect band(:royal_mail, metric(240, 166, 5, 100)) == "Large Letter, up to 100 g"
  expect band(:royal_mail, metric(240, 165, 6, 100)) == "Large Letter, up to 100 g"
  expect band(:royal_mail, metric(240, 165, 5, 101)) == "Large Letter, up to 250 g"
  expect band(:royal_mail, metric(240, 165, 5, 751)) == "none"
}

test "USPS goes by the ounce, and has a smallest size" {
  number_10 = metric(241, 105, 1, 0)
  expect band(:usps, Item { ..number_10, weight: 283 }) == "Letter, up to 1 oz"
  expect band(:usps, Item { ..number_10, weight: 284 }) == "Letter, up to 2 oz"
  expect band(:usps, Item { ..number_10, weight: 993 }) == "Large envelope, up to 4 oz"
  expect band(:usps, metric(305, 229, 1, 20)) == "Large envelope, up to 1 oz"
  expect band(:usps, metric(114, 81, 1, 10)) == "none"
}

test "a square envelope isn't a Standardbrief" {
  expect band(:deutsche_post, metric(220, 110, 1, 20)) == "Standardbrief, up to 20 g"
  expect band(:deutsche_post, metric(220, 110, 1, 21)) == "Kompaktbrief, up to 50 g"
  expect band(:deutsche_post, metric(150, 125, 1, 10)) == "Großbrief, up to 500 g"
}
