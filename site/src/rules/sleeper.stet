// Where a sleeper goes next.
import ./cast { Hour, Person, Thing, last_hour }
import ./detours { Surprise, detour, surprise_in }
import ./heart { Wish, wish }
import ./memory { Memory }
import ./mind { Mind, keeps }
import ./specs/witnesses { took_in_one_talk }
import ./step { Step }

pub spec fn was_surprised_before(mind: Mind, hour: Hour) -> Bool {
  any memory in mind.memories { memory.hour < hour and is_surprising(memory, mind.person) }
}

pub fn next_step(mind: Mind, hour: Hour) -> Step {
  claim result == mind.habits[hour] or was_surprised_before(mind, hour)

  departure(mind.person, surprises(mind), hour) else mind.habits[hour]
}

fn surprises(mind: Mind) -> List<Memory> {
  mind.memories.filter(memory => surprise_in(memory.event, mind.person) is not none)
}

pub proof fn a_talk_changes_no_plan(before: Mind, after: Mind, now: Hour) {
  require before.person == after.person and keeps(before, after)
  require took_in_one_talk(before, after, now)
  claim every hour in 0..=last_hour { next_step(after, hour) == next_step(before, hour) }

  gained = after.memories[before.memories.size..]
  prove after.memories == before.memories + gained
  prove surprises(after) == surprises(before)
}

// The latest surprise that still has a hold on them wins.
fn departure(person: Person, surprises: [Memory], hour: Hour) -> Step? {
  claim result is none
    or any memory in surprises { memory.hour < hour and is_surprising(memory, person) }

  for memory in reverse surprises {
    if is_made_good(memory, person, surprises) or is_repeat(memory, person, surprises) { continue }
    if reaction(person, memory, hour) is some(step) { return step }
  }

  none
}

// Where they mean to be for the rest of the day, if nothing else surprises them.
pub fn plans(mind: Mind, day: Int, now: Hour) -> List<Memory> {
  claim result.size == last_hour - now
  claim every index, plan in result {
    plan.day == day
      and plan.hour == now + 1 + index
      and plan.place == next_step(mind, plan.hour).place
      and plan.event == :expected(mind.person, revision(mind))
  }

  var plans = List<Memory>()
  for hour in now + 1..=last_hour {
    plans.push(Memory {
      day,
      hour,
      place: next_step(mind, hour).place,
      event: :expected(mind.person, revision(mind)),
    })
  }

  plans
}

// Only a surprise changes a sleeper's plans, so a count of surprises puts the day's plans in order.
pub fn revision(mind: Mind) -> Int { surprises(mind).size }

// Tobias is given his oil every Tuesday, so that's the one gift that surprises nobody.
pub fn is_surprising(memory: Memory, person: Person) -> Bool {
  surprise = surprise_in(memory.event, person) else return false
  (person, surprise) != (:tobias, :given(:oil))
}

// Whether this is a sleeper who has found the thing missing. Their memories are all of today.
pub fn has_missed(mind: Mind, thing: Thing) -> Bool {
  not mind.is_awake and mind.memories.any(memory => memory.event == :missed(mind.person, thing))
}

// Nobody goes on fretting over a missing thing once it has been handed to them.
fn is_made_good(memory: Memory, person: Person, surprises: [Memory]) -> Bool {
  :missed(_, thing) = memory.event else return false
  surprises.any(later => surprise_in(later.event, person) == :given(thing))
}

// Being stood up again, at the very place where they'd gone to look for that person, is no news.
fn is_repeat(memory: Memory, person: Person, surprises: [Memory]) -> Bool {
  memory.event is :stood_up(..) and surprises.any(earlier => {
    earlier.event == memory.event and reaction(person, earlier, memory.hour)?.place == memory.place
  })
}

fn reaction(person: Person, memory: Memory, hour: Hour) -> Step? {
  if memory.hour >= hour { return none }
  surprise = try surprise_in(memory.event, person)
  indulgence(person, surprise, hour) else detour(person, surprise).get(hour - memory.hour - 1)
}

// A sleeper who's handed the very thing that they long for keeps its hour free.
fn indulgence(person: Person, surprise: Surprise, hour: Hour) -> Step? {
  Wish { thing, aim: :enjoy(place, wished_hour, doing) } = try wish(person) else return none
  if surprise != :given(thing) or hour != wished_hour { return none }
  Step { place, task: :enjoy(thing), reason: :detour(:plain(doing)) }
}
