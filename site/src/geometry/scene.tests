import ../rules/design { Design }
import ../rules/fold { all_folds }
import ../rules/paper { Side }
import ../rules/plan { plan_of }

test "every fold shows its inside when it's flat, and its front cover when it's closed" {
  for fold in all_folds() {
    made = plan_of(Design { fold })
    expect walls(made, 0.0, 500.0, 300.0).all(it => it.face == :inside)
    nearest = walls(made, 1.0, 500.0, 300.0)[fold.panels - 1]
    expect faces.role(made.folding(), nearest.face, nearest.panel, :bottom) == :front_cover
  }
}

test "the model stays inside its picture" {
  height: Side = each(60_000_000, 210_000_000, 900_000_000)
  for fold in all_folds() {
    made = plan_of(Design { fold, height })
    for percent in 0..=100 by 2 {
      for it in walls(made, F64(percent) / 100.0, 500.0, 300.0) {
        expect it.left.x >= -250.1 and it.right.x <= 250.1
        expect min(it.left.y, it.right.y) >= -150.0
          and max(it.left.y, it.right.y) + it.height <= 150.0
      }
    }
  }
}
