import ./fold { PanelCount, Style, all_folds }

pub fn all_foldings() -> List<Folding> {
  all_folds().flat_map(fold => CrossFold.all.map(cross => Folding { fold, cross }))
}

fn stack(style: Style, panels: PanelCount, cross: CrossFold) -> Text {
  Folding { fold: Fold { style, panels }, cross }.stack().join(" ")
}

test "halved first, each top panel lies against the inside of the one below it" {
  expect stack(:half, 2, :halve_first) == "A2 A1 B1 B2"
  expect stack(:roll, 3, :halve_first) == "A2 A1 C2 C1 B1 B2"
  expect stack(:zigzag, 3, :halve_first) == "A2 A1 B1 B2 C2 C1"
  expect stack(:gate, 3, :halve_first) == "A2 C2 A1 C1 B1 B2"
  expect stack(:gate, 4, :halve_first) == "B2 B1 A1 A2 D2 D1 C1 C2"
}

test "halved last, the top row lies behind the bottom one, in the opposite order" {
  expect stack(:half, 2, :halve_last) == "A2 B2 B1 A1"
  expect stack(:roll, 3, :halve_last) == "A2 C2 B2 B1 C1 A1"
  expect stack(:gate, 3, :halve_last) == "A2 C2 B2 B1 A1 C1"
  expect stack(:gate, 4, :halve_last) == "B2 A2 D2 C2 C1 D1 A1 B1"
}

// A valley in a panel whose inside faces up can only put its neighbor above it.
test "every stretch of crease bends toward the layer that it leads to" {
  folding = each(all_foldings())
  for (panel, row) in folding.panels() {
    (layer, is_inside_up) = (folding.layer(panel, row), folding.is_inside_up(panel, row))
    if panel + 1 < folding.fold.panels {
      rises = folding.layer(panel + 1, row) > layer
      expect rises == (folding.is_valley(panel, row) == is_inside_up)
    }

    if row == :top {
      rises = folding.layer(panel, :bottom) > layer
      expect rises == (folding.is_cross_valley(panel) == is_inside_up)
    }
  }
}
