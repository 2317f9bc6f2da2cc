// Memories and minds that are made up by hand.
import ../rules/cast { Hour, Person, Place }
import ../rules/memory { Event, Memory }
import ../rules/mind { Mind }

pub fn saw(day: Int, hour: Hour, place: Place, event: Event) -> Memory {
  Memory { day, hour, place, event }
}

pub fn wakened(person: Person, memories: [Memory]) -> Mind {
  var mind = Mind(person)
  mind.remember(memories)
  mind.pass_midnight(true)
  mind
}
