// The design that's being edited, and what follows from it.
import ./rules/design { Design }
import ./rules/plan { work_out }

pub var current = Design {}
pub live planned = work_out(@current)
