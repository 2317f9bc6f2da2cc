// How someone opens a talk that isn't your first with them. It comes from their own memories, so a
// sleeper knows only of today's talks.
import ./cast { Hour, Person, Place, last_hour }
import ./memory { Memory }
import ./mind { Mind }
import ./sleeper { next_step }

pub type Greeting = no_change | change_of_plan(Place, Hour) | last_talked(day: Int, hour: Hour)

// What they opened your latest talk with.
pub fn greeting(mind: Mind) -> Greeting? {
  latest = try mind.memories.find_last_where(it => is_talk_with(it, mind.person))
  previous = try mind.memories[..latest].find_last_where(it => is_talk_with(it, mind.person))
  if mind.memories[latest].event is not :talked(_, :asleep) {
    return :last_talked(mind.memories[previous].day, mind.memories[previous].hour)
  }

  compare_plans(mind.as_before(previous), mind.as_before(latest), mind.memories[latest].hour)
}

fn is_talk_with(memory: Memory, person: Person) -> Bool {
  memory.event is :talked(who, _) and who == person
}

pub fn compare_plans(earlier: Mind, later: Mind, now: Hour) -> Greeting? {
  if now == last_hour { return none }
  for hour in now + 1..=last_hour {
    place = next_step(later, hour).place
    if place != next_step(earlier, hour).place { return :change_of_plan(place, hour) }
  }

  :no_change
}
