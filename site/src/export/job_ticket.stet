// The job in plain words, to paste into a message to a printer.
import ../rules/design { Design }
import ../rules/faces { Face, creases, spans }
import ../rules/plan { Plan }

pub fn write(design: Design, plan: Plan) -> Text {
  (unit, layout, artwork) = (plan.unit, plan.layout, plan.bleed_area())
  var lines: List<Text> = [
    plan.folding().title(),
    "Trimmed sheet: {unit.show_size(layout.sheet, plan.height)}",
    "With {unit.show(plan.bleed)} bleed: {unit.show_size(artwork.width, artwork.height)}",
    "Folded: {unit.show_size(layout.widest(), plan.folded_height())}",
    "Paper: {design.grammage} gsm, {unit.thickness_number(design.thickness)} {unit.symbol} thick",
  ]
  if layout.fold.has_tucks() {
    lines.push("Tuck allowance: at least {unit.show(layout.allowance)}")
  }

  for face in Face.all { lines.append(face_lines(plan, face)) }
  lines.join("\n")
}

fn face_lines(plan: Plan, face: Face) -> List<Text> {
  widths = spans(plan.layout, face).map(span => plan.unit.show(span.right - span.left))
  folds = creases(plan.layout, face).map(
    crease => "{plan.unit.show(crease.at)} ({if crease.is_valley { "valley" } else { "mountain" }})"
  )
  [
    "",
    "{face.label} ({face.side}), from the left trimmed edge",
    "Panels: {widths.join(", ")}",
    "Folds at: {folds.join(", ")}",
  ]
}
