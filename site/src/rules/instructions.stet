// The sentences that say how to fold a flyer, for the summary and the printer's note.
import ./plan { Plan }

// A strip beside a short cover moves a crease off the middle.
pub fn style_sentence(plan: Plan) -> Str {
  has_strip = plan.layout.strip() is not none
  match plan.layout.fold.style {
    :half if has_strip => "One fold, off center, like a greeting card."
    :half => "One fold down the middle, like a greeting card."
    :roll => "Each panel rolls into the next. With three, it’s the usual tri-fold or letter fold."
    :zigzag => "Folded back and forth like an accordion, so nothing has to tuck in."
    :gate => "Two flaps meet in the middle like doors. With four panels, it then folds in half."
    :parallel if has_strip => "Three parallel folds, so two panels sit inside the other two."
    :parallel => "Folded in half, and in half again, so two panels sit inside the other two."
    :wrapped => "A zigzag that pulls out from between a front and a back cover."
  }
}

// There are none without a short cover.
pub fn short_cover_sentences(plan: Plan) -> List<Text> {
  strip = plan.layout.strip() else return []
  intent = "It’s meant to be, so don’t fold it flush."
  var lines: List<Text> = [
    "The front cover is {plan.unit.show(strip)} short of the open edge. {intent}",
  ]
  if plan.layout.fold.style == :parallel {
    lines.push("Make each crease separately, since no two of them line up.")
  }

  lines
}

// When the cross fold is made, and which way it goes.
pub fn cross_fold_sentence(plan: Plan) -> Str? {
  match plan.cross {
    :uncrossed => none
    :halve_first => "The cross fold comes first: the top half folds down, closing the inside."
    :halve_last => "The cross fold comes last: the top half folds behind, like a map."
  }
}
