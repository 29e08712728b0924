// The design that's being edited, which the browser keeps, and what follows from it.
import json
import storage
import widgets/toasts

import ./rules/design { Design, Measure }
import ./rules/earlier { EarlierDesigns }
import ./rules/length { Nanometers }
import ./rules/plan { work_out }

live saved = storage.slot("design", Design {})
live set_aside = storage.slot("earlier", EarlierDesigns(), on.outside_change: warn_of_replacement())

pub live current = @saved.value
pub live planned = work_out(@current)

// The designs that are worth going back to.
pub live earlier = @set_aside.value.designs.filter(it => it != @current and it != Design {})

pub fn change<E>(make_change: pure fn(edit Design) fails E) fails E { @saved.change(make_change) }

pub fn enter(measure: Measure, length: Nanometers?) { change(it => it.enter(measure, length)) }

// Replaces the whole design and offers the old one back, or else says why it can't.
pub action replace_design(next: Design, notice: Text) {
  overlap if running

  previous = copy @current
  if next == previous { return }
  if not switch_to(next) { return }
  if await toasts.show_with_button(notice, "Undo") { _ = switch_to(previous) }
}

// The design that's leaving is saved first, so there's no moment when it's in neither slot. If that
// fails, the saved design stays, since even an unsaved replacement would erase it at a later edit.
fn switch_to(next: Design) -> Bool {
  @saved.read_again()
  stored = stored_design()
  var kept = earlier_from_every_tab()

  // These two differ if the latest edit couldn't be saved.
  if stored != Design {} { kept.keep(stored) }
  kept.keep(@current)
  @set_aside.set(kept)

  if stored != Design {} and not stored_earlier().designs.has(stored) {
    explain_refusal()
    return false
  }

  @saved.set(next)
  true
}

// A slot goes on showing a value that it couldn't save, so these read what a reload would find.
fn stored_design() -> Design {
  json.try_decode<Design>(Storage.get(:local, "design") else "") else Design {}
}

fn stored_earlier() -> EarlierDesigns {
  json.try_decode<EarlierDesigns>(Storage.get(:local, "earlier") else "") else EarlierDesigns()
}

// A slot that has failed to save stops following other tabs, so the two lists are joined here.
fn earlier_from_every_tab() -> EarlierDesigns {
  var kept = stored_earlier()
  if not @set_aside.has_failed { return kept }
  for design in reverse @set_aside.value.designs {
    if not kept.designs.has(design) { kept.keep(design) }
  }

  kept
}

action explain_refusal() {
  skip if running

  notice = "Your design wasn’t replaced, because this browser’s storage is too full to keep a copy."
  _ = await toasts.show_with_button(notice, "OK", kind: :error, duration: 0s)
}

// Every tab shows the same design, so this one's figures are now those of another job.
action warn_of_replacement() {
  skip if running

  notice = "Another tab opened a different design, which now shows here too."
  _ = await toasts.show_with_button(notice, "OK", kind: :warning, duration: 0s)
}
