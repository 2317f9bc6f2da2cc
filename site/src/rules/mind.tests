import ./cast { Hour, Place }
import ./memory { Event }

pub fn saw(day: Int, hour: Hour, place: Place, event: Event) -> Memory {
  Memory { day, hour, place, event }
}

pub fn wakened(person: Person, memories: [Memory]) -> Mind {
  var mind = Mind(person)
  mind.remember(memories)
  mind.pass_midnight(true)
  mind
}
