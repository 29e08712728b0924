// The printer's note: the job in plain words, to paste into a message.
import ../rules/design { Design }
import ../rules/faces { Face, creases, cross_stretches, spans }
import ../rules/folding { Row }
import ../rules/instructions { cross_fold_sentence, short_cover_sentences }
import ../rules/plan { Plan }

pub fn write(design: Design, plan: Plan) -> Text {
  (unit, layout, artwork) = (plan.unit, plan.layout, plan.bleed_area())
  var lines: List<Text> = [
    plan.folding().title(),
    "Trimmed sheet: {unit.show_size(layout.sheet, plan.height)}",
    "With {unit.show(plan.bleed)} bleed: {unit.show_size(artwork.width, artwork.height)}",
    "Folded: {unit.show_size(layout.widest(), plan.folded_height())}",
    "Paper: {design.grammage} gsm, {unit.thickness_number(design.thickness)} {unit.symbol} thick",
  ]
  if layout.fold.has_tucks() {
    lines.push("Tuck allowance: at least {unit.show(layout.allowance)}")
  }

  lines.append(short_cover_sentences(plan))
  if plan.cross.is_halved() {
    (top, bottom) = (unit.show(plan.row_height(:top)), unit.show(plan.row_height(:bottom)))
    lines.push("Rows: {top} at the top (row 1), {bottom} at the bottom (row 2)")
  }

  if cross_fold_sentence(plan) is some(sentence) { lines.push(sentence) }
  for face in Face.all { lines.append(face_lines(plan, face)) }
  lines.join("\n")
}

fn face_lines(plan: Plan, face: Face) -> List<Text> {
  heading = "{face.label} ({face.side}), from the left trimmed edge"
  widths = spans(plan.layout, face).map(span => plan.unit.show(span.right - span.left))
  opening: List<Text> = ["", heading, "Panels: {widths.join(", ")}"]
  if not plan.cross.is_halved() { return opening + ["Folds at: {folds(plan, face, :bottom)}"] }

  turned = plan.upside_down(face)
  cross_at = plan.unit.show(plan.cross_crease_at())
  stretches = cross_stretches(plan.layout, plan.cross, face).map(it => {
    "{plan.unit.number(it.span.left)} to {plan.unit.show(it.span.right)} ({bend(it.is_valley)})"
  })

  opening + [
    "Named: {names(plan, face, :top)} above, and {names(plan, face, :bottom)} below",
    "Top row folds at: {folds(plan, face, :top)}",
    "Bottom row folds at: {folds(plan, face, :bottom)}",
    "Cross fold, {cross_at} from the top trimmed edge: {stretches.join(", ")}",
    "Upside down: {if turned.is_empty() { "nothing" } else { turned.join(", ") }}",
  ]
}

fn names(plan: Plan, face: Face, row: Row) -> Text {
  spans(plan.layout, face).map(span => plan.cross.panel_name(span.panel, row)).join(", ")
}

fn folds(plan: Plan, face: Face, row: Row) -> Text {
  in_row = creases(plan.layout, plan.cross, face, row)
  in_row.map(crease => "{plan.unit.show(crease.at)} ({bend(crease.is_valley)})").join(", ")
}

fn bend(is_valley: Bool) -> Str {
  if is_valley { "valley" } else { "mountain" }
}
