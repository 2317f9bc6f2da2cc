// The questions that a wakened person can ask of their own memories.
import ./cast { Hour, Person, Place, Thing }
import ./memory { Event, Memory, freshness, is_newer }
import ./mind { Mind }
import ./sight { Sight, last_sight, shows_lying }
import ./step { Favor }

// One person thinking about one hour of today.
pub data Recall { mind: read Mind, day: Int, hour: Hour }

// Whether memory says where to go at this hour, says to wait, or has nothing to say.
pub type Lead = now(Memory) | later(Memory) | cold

pub fn Recall.me(self) -> Person { @mind.person }

pub fn Recall.saw_today(self, event: Event) -> Bool {
  @mind.memories.any(memory => memory.day == @day and memory.event == event)
}

// Whether they've seen this today, and have made no promise since.
pub fn Recall.saw_since_promising(self, event: Event) -> Bool {
  latest = @mind.memories.last_where(memory => {
    memory.day == @day
      and (memory.event == event or (memory.event is :promised(who, _) and who == @me()))
  })

  latest?.event == event
}

pub fn Recall.is_holding(self, thing: Thing) -> Bool { @holder(thing) == @me() }

// Whoever had this thing when they last saw it today.
pub fn Recall.holder(self, thing: Thing) -> Person? { @last_sight_today(thing)?.holder }

// Their last sight of a thing today, if it was lying there and they haven't since found it gone.
pub fn Recall.seen_lying(self, thing: Thing) -> Memory? {
  Sight { memory, holder: none } = try @last_sight_today(thing) else return none

  // Had it still been there at a later look, that would be the last sight.
  is_gone = @mind.memories.any(it => {
    @is_seen_today(it) and it.place == memory.place and it.hour > memory.hour
  })

  if is_gone { none } else { memory }
}

fn Recall.last_sight_today(self, thing: Thing) -> Sight? {
  last_sight(thing, @mind.memories, memory => @is_seen_today(memory))
}

fn Recall.is_seen_today(self, memory: Memory) -> Bool {
  memory.day == @day and not memory.is_hearsay
}

// The last promise that they heard this person make today.
pub fn Recall.promise_of(self, person: Person) -> Favor? {
  claim if result is some(favor) { @saw_today(:promised(person, favor)) }
  claim every favor: Favor {
    result is not none or not @saw_today(:promised(person, favor))
  }

  claim if @mind.memories.last() is some(Memory { day, event: :promised(who, favor), .. }) {
    day != @day or who != person or result == favor
  }

  for memory in reverse @mind.memories {
    if memory.day == @day and memory.event is :promised(who, favor) and who == person {
      return favor
    }
  }

  none
}

pub fn shows_person(event: Event, person: Person) -> Bool {
  // The claims about news of a person share this with their code, so it has its own.
  claim match event {
    :present(who, _) => result == (who == person)
    :expected(who, _) => result == (who == person)
    else => not result
  }

  event is :present(who, _) | :expected(who, _) and who == person
}

// The memory at this index is their own sight of a thing lying somewhere today. They haven't seen
// it since, or been back there.
pub spec fn last_saw_it_lying(recall: Recall, thing: Thing, index: Int) -> Bool {
  memories = recall.mind.memories
  sight = memories.get(index) else return false
  is_lying = sight.event is :lay(it) | :set_out(_, it) | :uncovered(_, it) and it == thing
  is_lying and sight.day == recall.day and not sight.is_hearsay and every at, later in memories {
    is_seen_again = later.event is :lay(it)
        | :set_out(_, it)
        | :uncovered(_, it)
        | :carried(_, it)
        | :took(_, it)
        | :gave(_, it, _)
      and it == thing

    later.day != recall.day
      or later.is_hearsay
      or not ((at > index and is_seen_again)
        or (later.place == sight.place and later.hour > sight.hour))
  }
}

// What they've seen today comes first. But things reset every night, so one that has ever been
// somewhere may be there again. A hiding place is good at any hour, and so is a place that they've
// never seen at this one.
pub fn Recall.lead_to_thing(self, thing: Thing) -> Lead {
  claim if result is :now(memory) | :later(memory) {
    @mind.memories.has(memory) and shows_lying(memory.event, thing)
  }

  claim every index, sight in @mind.memories {
    if last_saw_it_lying(self, thing, index) { result == :now(sight) }
  }

  if @seen_lying(thing) is some(sight) { return :now(sight) }
  if @saw_taken_today(thing) { return :cold }
  sightings = @mind.memories.filter(memory => shows_lying(memory.event, thing))
  if sightings.any(memory => @has_failed_today(memory, thing)) { return :cold }
  if sightings.last_where(it => it.hour == @hour or it.event is :uncovered(..)) is some(memory) {
    return :now(memory)
  }

  if sightings.last_where(it => @last_look_at(it.place) == 0) is some(hunch) { return :now(hunch) }
  if sightings.last_where(it => it.hour > @hour) is some(memory) { :later(memory) } else { :cold }
}

fn Recall.saw_taken_today(self, thing: Thing) -> Bool {
  @mind.memories.any(memory => memory.day == @day and memory.event is :took(_, it) and it == thing)
}

fn Recall.has_failed_today(self, sighting: Memory, thing: Thing) -> Bool {
  due = if sighting.event is :uncovered(..) { 0 } else { sighting.hour }
  @mind.memories.any(memory => {
    memory.day == @day
      and memory.place == sighting.place
      and memory.hour >= due
      and memory.event == :missed(@me(), thing)
  })
}

// People change, so news of one is dropped once that place has been seen without them.
pub fn Recall.lead_to_person(self, person: Person) -> Lead {
  claim if result is :now(memory) | :later(memory) {
    @mind.memories.has(memory) and shows_person(memory.event, person)
  }

  // Nobody follows a lead when they have newer news of that hour.
  claim if result is :now(lead) | :later(lead) {
    every memory in @mind.memories {
      if memory.hour == lead.hour and shows_person(memory.event, person) {
        not is_newer(memory, lead)
      }
    }
  }

  for hour in @hour..=cast.last_hour {
    sighting = @mind.memories
        .filter(memory => memory.hour == hour and shows_person(memory.event, person))
        .max_by(freshness)
      else continue

    // Had the person been there at a later look, that would be the newest news.
    if @mind.memories.any(memory => memory.is_look_since(sighting)) { continue }
    return if hour == @hour { :now(sighting) } else { :later(sighting) }
  }

  :cold
}

// Returns who else has offered to swap this thing, and for what.
pub fn Recall.swap_for(self, thing: Thing) -> (Person, Thing)? {
  for memory in reverse @mind.memories {
    if memory.event is :offered(owner, it, price) and it == thing and owner != @me() {
      return (owner, price)
    }
  }

  none
}

// The last day on which they saw this place at this hour, or 0 if they never have.
fn Recall.last_look_at(self, place: Place) -> Int {
  @last_day(memory => memory.place == place and memory.hour == @hour and not memory.is_hearsay)
}

fn Recall.last_day(self, matches: fn(Memory) -> Bool) -> Int {
  @mind.memories.last_where(matches)?.day else 0
}

pub fn Recall.least_seen_place(self) -> Place { @stalest(place => @last_look_at(place)) }

pub fn Recall.least_searched_place(self, thing: Thing) -> Place {
  @stalest(place => @last_day(it => it.place == place and it.event == :missed(@me(), thing)))
}

// Ties are broken differently for each person and hour, so that people spread out over the town.
fn Recall.stalest(self, last_day: fn(Place) -> Int) -> Place {
  start = Int(@me()) * 4 + @hour * 2
  stalest = Place.all.min_by(place => (last_day(place), (Int(place) + start) % Place.all.size))
  stalest else panic("the town has places")
}
