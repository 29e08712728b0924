// The design that's being edited, which the browser keeps, and what follows from it.
import storage
import widgets/toasts

import ./rules/design { Design, Measure }
import ./rules/earlier { EarlierDesigns }
import ./rules/length { Nanometers }
import ./rules/plan { work_out }

live saved = storage.slot("design", Design {})
live set_aside = storage.slot("earlier", EarlierDesigns(), on.outside_change: warn_of_replacement())

pub live current = @saved.value
pub live planned = work_out(@current)

// The designs that are worth going back to.
pub live earlier = @set_aside.value.designs.filter(it => it != @current and it != Design {})

pub fn change<E>(make_change: pure fn(edit Design) fails E) fails E { @saved.change(make_change) }

pub fn enter(measure: Measure, length: Nanometers?) { change(it => it.enter(measure, length)) }

// Replaces the whole design, and offers the old one back.
pub action replace_design(next: Design, notice: Text) {
  overlap if running

  previous = copy @current
  if next == previous { return }
  switch_to(next)
  if await toasts.show_with_button(notice, "Undo") { switch_to(previous) }
}

// The design that's leaving is saved first, so there's no moment when it's in neither slot.
fn switch_to(next: Design) {
  @saved.read_again()
  leaving = copy @current
  @set_aside.change(it => it.keep(leaving))
  @saved.set(next)
}

// Every tab shows the same design, so this one's figures are now those of another job.
action warn_of_replacement() {
  skip if running

  notice = "Another tab opened a different design, which now shows here too."
  _ = await toasts.show_with_button(notice, "OK", kind: :warning, duration: 0s)
}
