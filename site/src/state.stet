// The design that's being edited, and what follows from it.
import ./rules/design { Design, Measure }
import ./rules/length { Nanometers }
import ./rules/plan { work_out }

pub var current = Design {}
pub live planned = work_out(@current)

pub fn change<E>(make_change: pure fn(edit Design) fails E) fails E { make_change(edit @current) }

pub fn enter(measure: Measure, length: Nanometers?) { change(it => it.enter(measure, length)) }
