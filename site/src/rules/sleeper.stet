// Where a sleeper goes next.
import ./cast { Hour, Person, Thing, last_hour }
import ./detours { Incident, detour, incident_in }
import ./heart { Wish, wish }
import ./memory { Memory }
import ./mind { Mind, keeps }
import ./specs/witnesses { took_in_one_talk }
import ./step { Step }

pub spec fn was_surprised_before(mind: Mind, hour: Hour) -> Bool {
  any memory in mind.memories { memory.hour < hour and is_surprising(memory, mind.person) }
}

pub fn next_step(mind: Mind, hour: Hour) -> Step {
  claim result == mind.habits[hour] or was_surprised_before(mind, hour)

  departure(mind.person, incidents(mind), hour) else mind.habits[hour]
}

fn incidents(mind: Mind) -> List<Memory> {
  mind.memories.filter(memory => incident_in(memory.event, mind.person) is not none)
}

pub proof fn a_talk_changes_no_plan(before: Mind, after: Mind, now: Hour) {
  require before.person == after.person and keeps(before, after)
  require took_in_one_talk(before, after, now)
  claim every hour in 0..=last_hour { next_step(after, hour) == next_step(before, hour) }

  gained = after.memories[before.memories.size..]
  prove after.memories == before.memories + gained
  prove incidents(after) == incidents(before)
}

// The latest incident that still has a hold on them wins.
fn departure(person: Person, incidents: [Memory], hour: Hour) -> Step? {
  claim result is none
    or any memory in incidents { memory.hour < hour and is_surprising(memory, person) }

  for memory in reverse incidents {
    if is_made_good(memory, person, incidents) or is_repeat(memory, person, incidents) { continue }
    if reaction(person, memory, hour) is some(step) { return step }
  }

  none
}

// Where they mean to be for the rest of the day, if nothing else surprises them.
pub fn plans(mind: Mind, day: Int, now: Hour) -> List<Memory> {
  claim result.size == last_hour - now
  claim every index, plan in result {
    plan.day == day
      and plan.hour == now + 1 + index
      and plan.place == next_step(mind, plan.hour).place
      and plan.event == :expected(mind.person, revision: incident_count(mind))
  }

  var plans = List<Memory>()
  for hour in now + 1..=last_hour {
    plans.push(Memory {
      day,
      hour,
      place: next_step(mind, hour).place,
      event: :expected(mind.person, revision: incident_count(mind)),
    })
  }

  plans
}

// A sleeper's plans only change after an incident, so this count puts the day's plans in order. It
// also goes up for an incident that changes nothing.
pub fn incident_count(mind: Mind) -> Int { incidents(mind).size }

// Tobias is given his oil every Tuesday, so that's the one incident that's no surprise.
pub fn is_surprising(memory: Memory, person: Person) -> Bool {
  incident = incident_in(memory.event, person) else return false
  (person, incident) != (:tobias, :given(:oil))
}

// Whether this is a sleeper who has found the thing missing. Their memories are all of today.
pub fn has_missed(mind: Mind, thing: Thing) -> Bool {
  not mind.is_awake and mind.memories.any(memory => memory.event == :missed(mind.person, thing))
}

// Nobody goes on fretting over a missing thing once it has been handed to them.
fn is_made_good(memory: Memory, person: Person, incidents: [Memory]) -> Bool {
  :missed(_, thing) = memory.event else return false
  incidents.any(later => incident_in(later.event, person) == :given(thing))
}

// Being stood up again, at the very place where they'd gone to look for that person, is no news.
fn is_repeat(memory: Memory, person: Person, incidents: [Memory]) -> Bool {
  memory.event is :stood_up(..) and incidents.any(earlier => {
    earlier.event == memory.event and reaction(person, earlier, memory.hour)?.place == memory.place
  })
}

fn reaction(person: Person, memory: Memory, hour: Hour) -> Step? {
  if memory.hour >= hour { return none }
  incident = try incident_in(memory.event, person)
  indulgence(person, incident, hour) else detour(person, incident).get(hour - memory.hour - 1)
}

// A sleeper who's handed the very thing that they long for keeps its hour free.
fn indulgence(person: Person, incident: Incident, hour: Hour) -> Step? {
  Wish { thing, aim: :enjoy(place, wished_hour, doing) } = try wish(person) else return none
  if incident != :given(thing) or hour != wished_hour { return none }
  Step { place, task: :enjoy(thing), reason: :detour(:plain(doing)) }
}
