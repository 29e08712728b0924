import test_tabs { css, open_tab }
import ../page_helpers { enter, open_halved_menu }

with test_tabs

test "the weight and the band follow the number of flyers and the carrier" {
  tab = open_tab("/")
  expect tab.texts(css(".weights dd")) == ["9.4 g", "5.1 g", "14.5 g"]
  expect tab.texts(css(".band p")) == ["Royal Mail: Letter, up to 100 g"]
  tab.type("Flyers in each", "10")
  expect tab.texts(css(".weights dd")) == ["93.6 g", "5.1 g", "98.7 g"]
  expect tab.is_visible("It’s close to the weight limit, so a real one may be over.")
  expect tab.is_visible("1.3 g under the weight limit")
  tab.click("Deutsche Post")
  expect tab.texts(css(".band p")) == ["Deutsche Post: Großbrief, up to 500 g"]
}

test "a light letter can be too thick for its band" {
  tab = open_tab("/")
  tab.click("6 panels")
  tab.type("Flyers in each", "6")
  expect tab.texts(css(".band p")) == ["Royal Mail: Large Letter, up to 100 g"]
}

// The 45 layers are 4.68 mm thick, and the envelope adds 0.45 mm. A Letter can be 5 mm.
test "every digit of the paper's thickness counts toward the band" {
  tab = open_tab("/")
  tab.type("Sheet size", "A5")
  enter(tab, "Thickness", "0.104")
  tab.type("Flyers in each", "15")
  expect tab.texts(css(".band p")) == ["Royal Mail: Large Letter, up to 100 g"]
}

test "a square envelope costs extra, and one that's too small gets no band" {
  tab = open_tab("/")
  tab.click("USPS")
  tab.type("Envelope size", "Square, 155 × 155 mm: too small")
  expect tab.texts(css(".band p")) == ["Choose an envelope that fits to see its postage band."]
  tab.type("Sheet size", "A5")
  expect tab.texts(css(".band p"))
    == ["USPS: Letter, up to 1 oz", "USPS charges extra for a letter of this shape."]
}

// Six of them have 36 layers, and are 5.13 mm thick with their envelope.
test "both rows' layers count toward the band" {
  tab = open_halved_menu()
  tab.type("Flyers in each", "5")
  expect tab.texts(css(".band strong")) == ["Letter, up to 100 g"]
  enter(tab, "Weight", "80")
  tab.type("Flyers in each", "6")
  expect tab.texts(css(".weights dd")) == ["59.9 g", "5.1 g", "65.0 g"]
  expect tab.texts(css(".band strong")) == ["Large Letter, up to 100 g"]
}

test "the smallest envelope can be too small for the carrier, where a larger one isn't" {
  tab = open_tab("/")
  tab.type("Sheet size", "A5")
  for choice in ["Half", "Halve last", "USPS"] { tab.click(choice) }
  expect tab.texts(css(".facts dd"))[0] == "105 × 74 mm"
  expect tab.texts(css(".verdict")) == ["C7 fits"]
  expect tab.texts(css(".band p"))
    == ["It’s outside the sizes and weights that USPS takes as a letter."]
  tab.type("Envelope size", "C6, 162 × 114 mm: fits")
  expect tab.texts(css(".band p")) == ["USPS: Letter, up to 1 oz"]
  expect tab.texts(css(".facts dd"))[4] == "about 8.6 g"
}
