// The designs that have been set aside to make way for another.
import json { Json }

import ./design { Design }

// The latest comes first.
pub type EarlierDesigns { pub readonly designs: List<Design> }
  // Nothing that has been set aside is ever dropped.
  claim every method {
    every design in old @designs { @designs.has(design) }
  }

pub EarlierDesigns is Json

pub fn EarlierDesigns.new() -> EarlierDesigns { EarlierDesigns { designs: [] } }

pub fn EarlierDesigns.keep(edit self, design: Design) {
  claim @designs.first() == design

  @designs.retain(other => other != design)
  @designs.insert(0, design)
}
