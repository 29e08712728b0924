import ../rules/design { Design }
import ../rules/fold { all_folds }
import ../rules/plan { plan_of }

test "every fold shows its inside when it's flat, and its front cover when it's closed" {
  for fold in all_folds() {
    made = plan_of(Design { fold })
    expect walls(made, 0.0, 500.0, 300.0).all(it => it.face == :inside)
    nearest = walls(made, 1.0, 500.0, 300.0)[fold.panels - 1]
    expect faces.role(fold, nearest.face, nearest.panel) == :front_cover
  }
}
