// Where a wakened person goes next. A plan is made from a Recall and nothing else, so it can't
// depend on anything that the person doesn't remember, and it's wrong when their memory is stale.
import ./cast { Person, Station, Thing, last_hour }
import ./detours
import ./heart { Wish, wish }
import ./memory { Event }
import ./recall { Recall, last_saw_it_lying }
import ./routines
import ./stage
import ./step { Reason, Step, Task }

// How far someone will go for a goal. A search is what's left when memory gives no lead.
type Effort = follow_leads | search

pub fn next_step(recall: Recall) -> Step {
  // A plan never peeks at anybody's routine or detours, at where things start the day, or at
  // anybody else's wish.
  claim never uses routines.routine
  claim never uses detours.detour
  claim never uses stage.spot_at_dawn
  claim before wish(person) { person == recall.mind.person }

  // At 6 am the willing come to breakfast and the rest stay at home, with no task to leave undone.
  claim if recall.hour == 0 {
    stays_home = heart.stance(recall.mind, recall.day) == :prefers_the_loop
    result.task == :idle
      and result.place == if stays_home { recall.mind.habits[0].place } else { :inn }
  }

  // Someone who prefers the loop is never the one to end it.
  claim result.reason is not :station(_)
    or heart.stance(recall.mind, recall.day) != :prefers_the_loop

  // Nobody goes to a station without having promised to, that day.
  claim if result.reason is :station(station) {
    recall.saw_today(:promised(recall.me(), :keep(station)))
  }

  // A helper whose last promise is to do a job is there for it at 10 pm, whatever else tempts them.
  claim if recall.hour == last_hour and recall.promise_of(recall.me()) is some(:keep(station)) {
    heart.stance(recall.mind, recall.day) == :prefers_the_loop or result.reason == :station(station)
  }

  // No step escapes the claims below by giving another reason. Any but an errand or a wander is to
  // their own old routine, a station, or their own wish at its place and hour.
  claim recall.hour == 0 or result == recall.mind.habits[recall.hour] or match result.reason {
    :favor | :wish | :mischief | :hoarding | :exploring => true
    :station(station) => result.place == station.place
    :perfect_day(doing) => wish(recall.me())?.aim == :enjoy(result.place, recall.hour, doing)
    else => false
  }

  // Someone who says that they're acting on a memory has one, of what they came for, at that place
  // on that day.
  claim if result.remembered_day is some(day) {
    any memory in recall.mind.memories {
      memory.day == day and memory.place == result.place and is_a_lead(memory.event, result.task)
    }
  }

  // Nobody searches for a thing that they last saw lying somewhere today. They go there for it,
  // unless it's time to be at their station.
  claim if result.task is :fetch(thing) and result.reason is not :station(_) {
    every index, sight in recall.mind.memories {
      if last_saw_it_lying(recall, thing, index) {
        result.place == sight.place and result.remembered_day == recall.day
      }
    }
  }

  // With no memory to act on, an errand goes wherever they've searched or seen least.
  claim if result.reason is :favor | :wish | :mischief | :hoarding
      and result.remembered_day is none {
    (result.task is :fetch(thing) and result.place == recall.least_searched_place(thing))
      or (result.task is :hand(..) and result.place == recall.least_seen_place())
      or result == recall.mind.habits[recall.hour]
  }

  claim result.reason != :exploring or result.place == recall.least_seen_place()

  stance = heart.stance(recall.mind, recall.day)
  if stance == :prefers_the_loop { return step_to_keep_the_loop(recall) }
  if recall.hour == 0 { return Step { place: :inn, reason: :breakfast } }

  // Until they're ready for Wednesday, a clear chance at their own wish comes before a promise.
  go_to_station(recall)
    else (if stance == :restless { chase_wish(recall, :follow_leads) } else { none })
    else do_favor(recall)
    else chase_wish(recall, :search)
    else (if stance == :restless { mischief(recall) } else { none })
    else explore(recall)
}

spec fn is_a_lead(event: Event, task: Task) -> Bool {
  match event {
    :lay(thing) | :set_out(_, thing) | :uncovered(_, thing) => task == :fetch(thing)
    :present(person, _) | :expected(person, _) => task is :hand(_, to) and to == person
    else => false
  }
}

fn step_to_keep_the_loop(recall: Recall) -> Step {
  if recall.hour == 0 {
    return Step { place: recall.mind.habits[0].place, reason: :sleeping_in }
  }

  chase_wish(recall, :search) else hoard(recall) else explore(recall)
}

fn go_to_station(recall: Recall) -> Step? {
  :keep(station) = try recall.promise_of(recall.me()) else return none
  if recall.hour < last_hour { return none }
  Step { place: station.place, task: :fetch(station.thing), reason: :station(station) }
}

fn do_favor(recall: Recall) -> Step? {
  match try recall.promise_of(recall.me()) {
    :keep(station) => obtain(recall, station.thing, :favor, :search)
    :bring(thing, to) => deliver(recall, thing, to, :favor, :search)
    :usual_day => recall.mind.habits[recall.hour]
  }
}

fn chase_wish(recall: Recall, effort: Effort) -> Step? {
  Wish { thing, aim } = try wish(recall.me())
  match aim {
    :give(to) => deliver(recall, thing, to, :wish, effort)
    :enjoy(place, hour, doing) => {
      if recall.hour < hour { return obtain(recall, thing, :wish, effort) }
      if recall.hour > hour or not recall.is_holding(thing) { return none }
      Step { place, task: :enjoy(thing), reason: :perfect_day(doing) }
    }
  }
}

// The loop can't be ended with what's in the pocket of someone who wants it to go on.
fn hoard(recall: Recall) -> Step? {
  Station.all.filter_map(station => obtain(recall, station.thing, :hoarding, :follow_leads)).first()
}

// Once a day, they pocket something that they've never had, to see what comes of it.
fn mischief(recall: Recall) -> Step? {
  if recall.saw_today(:present(recall.me(), :mischief)) { return none }
  for thing in Thing.all {
    if Station.all.any(station => station.thing == thing) { continue }
    if recall.mind.memories.any(memory => memory.event == :took(recall.me(), thing)) { continue }
    if fetch(recall, thing, :mischief, :follow_leads) is some(step) { return step }
  }

  none
}

fn explore(recall: Recall) -> Step {
  Step { place: recall.least_seen_place(), reason: :exploring }
}

fn deliver(recall: Recall, thing: Thing, to: Person, reason: Reason, effort: Effort) -> Step? {
  if has_offered(recall, thing, to) { return none }
  if not recall.is_holding(thing) { return obtain(recall, thing, reason, effort) }
  carry(recall, thing, to, reason, effort)
}

// One try settles it for the day, unless they've been asked again and have the thing to offer.
fn has_offered(recall: Recall, thing: Thing, to: Person) -> Bool {
  answers: List<Event> = [:gave(recall.me(), thing, to), :declined(to, thing, from: recall.me())]
  if recall.is_holding(thing) {
    return answers.any(answer => recall.saw_since_promising(answer))
  }

  answers.any(answer => recall.saw_today(answer))
}

fn obtain(recall: Recall, thing: Thing, reason: Reason, effort: Effort) -> Step? {
  if recall.is_holding(thing) { return none }
  (owner, price) = recall.swap_for(thing) else return fetch(recall, thing, reason, effort)
  if has_offered(recall, price, owner) { return none }
  if recall.is_holding(price) { return carry(recall, price, owner, reason, effort) }
  fetch(recall, price, reason, effort)
}

fn fetch(recall: Recall, thing: Thing, reason: Reason, effort: Effort) -> Step? {
  if recall.is_holding(thing) { return none }
  task = Task.fetch(thing)
  match recall.lead_to_thing(thing) {
    :now(lead) => Step { place: lead.place, task, reason, remembered_day: lead.day }
    :cold if effort == :search => Step { place: recall.least_searched_place(thing), task, reason }
    else => none
  }
}

fn carry(recall: Recall, thing: Thing, to: Person, reason: Reason, effort: Effort) -> Step? {
  task = Task.hand(thing, to)
  match recall.lead_to_person(to) {
    :now(lead) => Step { place: lead.place, task, reason, remembered_day: lead.day }
    else => if effort == :search {
      Step { place: recall.least_seen_place(), task, reason }
    } else {
      none
    }
  }
}
