import ./folding { Folding }

pub fn all_folds() -> List<Fold> {
  var folds = List<Fold>()
  for style in Style.all {
    for panels in style.fewest..=style.most { folds.push(Fold { style, panels }) }
  }

  folds
}

fn stack(style: Style, panels: PanelCount) -> Text {
  Folding { fold: Fold { style, panels } }.stack().join("")
}

test "panels stack as they do in folded paper" {
  expect stack(:half, 2) == "AB"
  expect stack(:roll, 3) == "ACB"
  expect stack(:roll, 6) == "ACEFDB"
  expect stack(:zigzag, 4) == "ABCD"
  expect stack(:gate, 3) == "ACB"
  expect stack(:gate, 4) == "BADC"
  expect stack(:parallel, 4) == "ADCB"
  expect stack(:wrapped, 6) == "AFEDCB"
}

// A valley in a panel whose inside faces up can only put the next panel above it.
test "every crease bends toward the layer that it leads to" {
  for fold in all_folds() {
    var is_inside_up = fold == Fold { style: :gate, panels: 4 }
    for crease in 0..fold.panels - 1 {
      rises = fold.layer(crease + 1) > fold.layer(crease)
      expect rises == (fold.is_valley(crease) == is_inside_up)
      is_inside_up = not is_inside_up
    }
  }
}

test "a new style keeps the number of panels where it can" {
  expect Style.zigzag.with_panels(5).panels == 5
  expect Style.gate.with_panels(8).panels == 4
  expect Style.roll.with_panels(2).panels == 3
}
