// Where a thing was last seen. Helpers plan by it, your notebook shows it, and verdicts go by it.
import ./cast { Person, Thing }
import ./memory { Event, Memory }

// A memory that shows a thing in someone's hands or, with no holder, lying at that place.
pub data Sight { memory: Memory, holder: Person? }

// The last sight of a thing, among those of the memories that count.
pub fn last_sight(thing: Thing, memories: [Memory], counts: fn(Memory) -> Bool) -> Sight? {
  for memory in reverse memories {
    if not counts(memory) { continue }
    if shows_lying(memory.event, thing) { return Sight { memory, holder: none } }
    if memory.event is :carried(holder, it) | :took(holder, it) | :gave(_, it, holder)
        and it == thing {
      return Sight { memory, holder }
    }
  }

  none
}

pub fn shows_lying(event: Event, thing: Thing) -> Bool {
  event is :lay(it) | :set_out(_, it) | :uncovered(_, it) and it == thing
}
