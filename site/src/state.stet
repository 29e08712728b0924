// The design that's being edited, which the browser keeps, and what follows from it.
import storage
import widgets/toasts

import ./rules/design { Design, Measure }
import ./rules/length { Nanometers }
import ./rules/plan { work_out }

live saved = storage.slot("design", Design {})

pub live current = @saved.value
pub live planned = work_out(@current)

pub fn change<E>(make_change: pure fn(edit Design) fails E) fails E { @saved.change(make_change) }

pub fn enter(measure: Measure, length: Nanometers?) { change(it => it.enter(measure, length)) }

// Replaces the whole design, and offers the old one back.
pub action replace_design(next: Design, notice: Text) {
  overlap if running

  previous = copy @current
  if next == previous { return }
  @saved.set(next)
  if await toasts.show_with_button(notice, "Undo") { @saved.set(previous) }
}
