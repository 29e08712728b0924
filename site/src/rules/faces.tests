import ./fold { Fold, PanelCount, Style }
import ./layout { divide }

test "a letter fold's narrow panel is on the left outside, and on the right inside" {
  made = divide(Fold { style: :roll, panels: 3 }, 29_700, 200, 50) else panic("there's room")
  expect spans(made, :outside) == [
    Span { panel: 2, left: 0, right: 9700 },
    Span { panel: 1, left: 9700, right: 19_700 },
    Span { panel: 0, left: 19_700, right: 29_700 },
  ]
  expect creases(made, :uncrossed, :outside, :bottom).map(it => (it.at, it.is_valley))
    == [(9700, false), (19_700, false)]
  expect creases(made, :uncrossed, :inside, :bottom).map(it => (it.at, it.is_valley))
    == [(10_000, true), (20_000, true)]
}

fn roles(style: Style, panels: PanelCount, face: Face) -> List<Role> {
  List.filled_by(
    panels,
    panel => role(Folding { fold: Fold { style, panels } }, face, panel, :bottom),
  )
}

test "the covers are the faces that show when it's folded" {
  expect roles(:roll, 3, :outside) == [:front_cover, :back_cover, :tucked]
  expect roles(:roll, 3, :inside) == [:inner, :inner, :tucked]
  expect roles(:gate, 3, :outside) == [:front_cover, :back_cover, :front_cover]
  expect roles(:gate, 4, :outside) == [:tucked, :front_cover, :back_cover, :tucked]
  expect roles(:zigzag, 3, :outside) == [:front_cover, :inner, :inner]
  expect roles(:zigzag, 3, :inside) == [:inner, :inner, :back_cover]
  expect roles(:zigzag, 4, :outside) == [:front_cover, :inner, :inner, :back_cover]
}

// The front covers, and then the back ones.
fn covers(style: Style, panels: PanelCount, cross: CrossFold) -> List<Text> {
  folding = Folding { fold: Fold { style, panels }, cross }
  [Role.front_cover, :back_cover].map(cover => {
    var names = List<Text>()
    for face in Face.all {
      for (panel, row) in folding.panels() {
        if role(folding, face, panel, row) != cover { continue }
        names.push("{face.name} {cross.panel_name(panel, row)}")
      }
    }

    names.join(", ")
  })
}

test "a halved sheet's covers are what shows on the finished piece" {
  expect covers(:half, 2, :halve_first) == ["outside A2", "outside B2"]
  expect covers(:roll, 3, :halve_first) == ["outside A2", "outside B2"]
  expect covers(:zigzag, 3, :halve_first) == ["outside A2", "outside C1"]
  expect covers(:gate, 4, :halve_first) == ["outside B2", "outside C2"]
  expect covers(:zigzag, 3, :halve_last) == ["outside A2", "outside A1"]
  expect covers(:zigzag, 4, :halve_last) == ["outside A2", "outside A1"]
  expect covers(:gate, 3, :halve_last) == ["outside A2, outside C2", "outside A1, outside C1"]
  expect covers(:gate, 4, :halve_last) == ["outside B2", "outside B1"]
}
