// The design that's being edited, the earlier ones that it replaced, and how the browser keeps
// them. The tests are in saving.tests.
import json { Json }
import storage
import widgets/toasts

import ./rules/design { Design, Measure }
import ./rules/earlier { EarlierDesigns }
import ./rules/length { Nanometers }
import ./rules/plan { work_out }

// What shows while nothing is saved. Start over can always bring it back, so it can't be lost.
pub const starting_design = Design {}

const design_key = "design"
const earlier_key = "earlier"

// A slot has what this tab shows, even a value that it couldn't save. `stored` has what a reload
// would find.
live design_slot = storage.slot(design_key, starting_design)

// Another tab's edit changes the design's slot just as its replacement does. Only a replacement
// adds to the earlier designs, so it's this slot that can tell the two apart.
live earlier_slot =
  storage.slot(earlier_key, EarlierDesigns(), on.outside_change: warn_of_replacement())

fn stored<T: Json + Owned>(key: Str) -> T? { json.try_decode<T>(try Storage.get(:local, key)) }

pub live current = @design_slot.value
pub live planned = work_out(@current)

// The earlier designs that are worth going back to.
pub live earlier_to_offer =
  @earlier_slot.value.designs.filter(it => it != @current and it != starting_design)

pub fn change<E>(make_change: pure fn(edit Design) fails E) fails E {
  @design_slot.change(make_change)
}

pub fn enter(measure: Measure, length: Nanometers?) { change(it => it.enter(measure, length)) }

// Replaces the whole design and offers the old one back, or else says why it can't.
pub action replace_design(next: Design, notice: Text) {
  overlap if running

  previous = copy @current
  if next == previous { return }
  if not switch_to(next) { return }
  if await toasts.show_with_button(notice, "Undo") { _ = switch_to(previous) }
}

// The design that's leaving is saved first, so there's no moment when it's in neither slot. If that
// fails, the stored design stays, since even an unsaved replacement would erase it at a later edit.
fn switch_to(next: Design) -> Bool {
  is_kept = keep_leaving_design()
  if is_kept { @design_slot.set(next) } else { explain_refusal() }
  is_kept
}

// Returns false if the stored design didn't reach the stored list of earlier ones.
fn keep_leaving_design() -> Bool {
  @design_slot.read_again()
  at_risk = design_at_risk()
  add_to_earlier(at_risk)
  if at_risk is some(design) { stored_earlier().designs.has(design) } else { true }
}

// The stored design that a replacement would overwrite, or none if there's nothing to lose.
fn design_at_risk() -> Design? {
  design = try stored<Design>(design_key)
  if design == starting_design { none } else { design }
}

// The design at risk is the current one, unless the latest edit couldn't be saved. Both are kept.
fn add_to_earlier(at_risk: Design?) {
  var earlier = stored_and_unsaved_earlier()
  if at_risk is some(design) { earlier.keep(design) }
  earlier.keep(@current)
  @earlier_slot.set(earlier)
}

fn stored_earlier() -> EarlierDesigns { stored<EarlierDesigns>(earlier_key) else EarlierDesigns() }

// A slot that has failed to save stops following other tabs, so it and the storage may each have
// designs that the other lacks.
fn stored_and_unsaved_earlier() -> EarlierDesigns {
  var earlier = stored_earlier()
  if not @earlier_slot.has_failed { return earlier }
  for design in reverse @earlier_slot.value.designs {
    if not earlier.designs.has(design) { earlier.keep(design) }
  }

  earlier
}

// Each notice has its own action, so that it never shows twice and never holds back the other.
action explain_refusal() {
  skip if running

  notice = "Your design wasn’t replaced, because this browser’s storage is too full to keep a copy."
  await show_until_ok(notice, :error)
}

// Every tab shows the same design, so this one's figures are now those of another job.
action warn_of_replacement() {
  skip if running

  await show_until_ok("Another tab opened a different design, which now shows here too.", :warning)
}

fn show_until_ok(notice: Str, kind: toasts.Kind) {
  _ = await toasts.show_with_button(notice, "OK", kind: kind, duration: 0s)
}
