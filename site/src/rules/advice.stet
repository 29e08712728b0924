// Things that can be worked out, but that a printer would ring up about.
import ./design { Design }
import ./faces { spans }
import ./fold { letter }
import ./plan { Plan }

const narrowest_machine_fold = 38_100_000
const scoring_grammage = 200

pub fn warnings(design: Design, plan: Plan) -> List<Text> {
  (unit, layout) = (plan.unit, plan.layout)
  var found = List<Text>()

  suggested = unit.ticks(design.suggested_allowance())
  if layout.fold.has_tucks() and layout.allowance < suggested {
    found.push("This paper may buckle with an allowance under {unit.show(suggested)}.")
  }

  crowded = spans(layout, :inside).filter(span => plan.safe_area(span) is none)
  if not crowded.is_empty() {
    letters = crowded.map(span => "{letter(span.panel)}").join(", ")
    found.push("The safe margin leaves no room for text on {letters}.")
  }

  narrowest = unit.ticks(narrowest_machine_fold)
  if layout.widths.any(width => width < narrowest) {
    found.push("Many folding machines can’t make a panel under {unit.show(narrowest)} wide.")
  }

  if design.grammage >= scoring_grammage {
    found.push("Paper this heavy can crack at a fold, so ask for it to be scored first.")
  }

  found
}
