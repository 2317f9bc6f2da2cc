// The Tuesday that nobody meddles with, which is the measure of "something different". Only claims
// use this.
import ../cast { Person, last_hour, residents }
import ../memory { Event }
import ../routines { routine }
import ../town { Town }
import ../worry { differs_only_in_words }

// Whether this befell the person themselves. To see it befall another isn't enough.
pub fn befell(event: Event, person: Person) -> Bool {
  event is :gave(_, _, who) | :missed(who, _) | :stood_up(who, _) and who == person
}

// The build plays the first Tuesday with you idle, and lists all that befalls the residents.
const usual_events: List<Event> = play_untouched()

fn play_untouched() -> List<Event> {
  var town = Town()
  for _ in 0..last_hour { town.go(:inn) }
  residents.flat_map(person => {
    town.mind(person).memories.map(memory => memory.event).filter(event => befell(event, person))
  })
}

// A sleeper who's off their routine met with something earlier today that this Tuesday lacks.
pub spec fn only_the_disturbed_stray(town: Town) -> Bool {
  every person: Person {
    town.is_awake(person)
      or differs_only_in_words(town.stage.step(person), routine(person)[town.hour])
      or any memory in town.mind(person).memories {
        memory.day == town.day
          and memory.hour < town.hour
          and not memory.is_hearsay
          and befell(memory.event, person)
          and not usual_events.has(memory.event)
      }
  }
}
