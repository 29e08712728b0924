// Things that can be worked out, but that a printer would ring up about.
import ./design { Design }
import ./faces { span }
import ./plan { Plan }

const narrowest_machine_fold = 38_100_000
const scoring_grammage = 200

pub fn warnings(design: Design, plan: Plan) -> List<Text> {
  (unit, layout) = (plan.unit, plan.layout)
  var found = List<Text>()

  suggested = unit.ticks(design.suggested_allowance())
  if layout.fold.has_tucks() and layout.allowance < suggested {
    found.push("This paper may buckle with an allowance under {unit.show(suggested)}.")
  }

  crowded = plan.folding()
    .panels()
    .filter(((panel, row)) => plan.safe_area(span(layout, :inside, panel), row) is none)
  if not crowded.is_empty() {
    names = crowded.map(((panel, row)) => plan.cross.panel_name(panel, row)).join(", ")
    found.push("The safe margin leaves no room for text on {names}.")
  }

  narrowest = unit.ticks(narrowest_machine_fold)
  if layout.widths.any(width => width < narrowest) {
    found.push("Many folding machines can’t make a panel under {unit.show(narrowest)} wide.")
  }

  if plan.cross.rows().any(row => plan.row_height(row) < narrowest) {
    found.push("Many folding machines can’t make a panel under {unit.show(narrowest)} tall.")
  }

  if design.grammage >= scoring_grammage {
    found.push("Paper this heavy can crack at a fold, so ask for it to be scored first.")
  }

  found
}
