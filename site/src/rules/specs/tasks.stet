// What comes of one person's task, given the town before and after it. Only claims use this.
import ../cast { Person }
import ../memory { Event, Memory }
import ../step { Task }
import ../town { Town }
import ./facts { comes_of }
import ./witnesses { firsthand, is_firsthand }

// The memories that someone has gained in between. That they've lost none is claimed apart.
spec fn gained(person: Person, before: Town, after: Town) -> [Memory] {
  memories = after.mind(person).memories
  memories[min(before.mind(person).memories.size, memories.size)..]
}

// Those who are there gain a memory of all that comes of the task, and of nothing else.
pub spec fn is_witnessed_just_as_done(who: Person, task: Task, before: Town, after: Town) -> Bool {
  is_taken = task is :hand(thing, to) and before.would_take(to, thing)
  every person: Person {
    every event: Event {
      gained(person, before, after).has(firsthand(event, person, after))
        == (after.stage.place(person) == after.stage.place(who)
          and comes_of(event, who, task, is_taken, before.stage))
    }
  }
}

// Nor does anyone gain a second copy of an older memory.
pub spec fn all_that_is_gained_is_firsthand(before: Town, after: Town) -> Bool {
  every person: Person {
    every memory in gained(person, before, after) { is_firsthand(memory, person, after) }
  }
}

// Whoever fetches a thing that's there gets it, and so does whoever accepts one.
pub spec fn the_thing_goes_where_it_should(
  who: Person,
  task: Task,
  before: Town,
  after: Town,
) -> Bool {
  here = after.stage.place(who)
  match task {
    :fetch(thing) if before.stage.spot(thing) is :lying(place) | :hidden(place) =>
      place != here or after.stage.holds(who, thing)
    :hand(thing, to) if before.stage.holds(who, thing) and after.stage.place(to) == here =>
      after.stage.holds(if before.would_take(to, thing) { to } else { who }, thing)
    else => true
  }
}

// A sleeper never refuses a thing that they've found missing today, whoever offers it.
pub spec fn no_sleeper_refuses_what_they_missed(
  who: Person,
  task: Task,
  before: Town,
  after: Town,
) -> Bool {
  :hand(thing, to) = task else return true
  before.is_awake(to)
    or not gained(who, before, after).has(firsthand(:declined(to, thing, from: who), who, after))
    or every memory in before.mind(to).memories { memory.event != :missed(to, thing) }
}
