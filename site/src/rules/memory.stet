// What can be witnessed, and so remembered.
import ./cast { Hour, Person, Place, Thing }
import ./heart { Stance }
import ./step { Favor, Reason }

pub type Event =
  | present(Person, Reason)
  | lay(Thing)
  | carried(Person, Thing)
  | set_out(Person, Thing)
  | uncovered(Person, Thing)
  | took(Person, Thing)
  | missed(Person, Thing)
  | gave(Person, Thing, to: Person)
  | declined(Person, Thing, from: Person)
  | stood_up(Person, by: Person)
  | offered(Person, Thing, price: Thing)
  | enjoyed(Person, Thing)
  | promised(Person, Favor)
  | talked(Person, Stance)
  // Someone said that they'd be at this place at this hour. Of the plans that they make on one day,
  // a later one has a higher revision.
  | expected(Person, revision: Int)

// Days count from 1, for the first Tuesday.
pub data Memory { day: Int, hour: Hour, place: Place, event: Event, is_hearsay: Bool = false }

pub fn Memory.is_same_scene(self, other: Memory) -> Bool {
  @day == other.day and @hour == other.hour and @place == other.place
}

// A later day beats an earlier one. Within a day, a plan gives way to a sighting or a later plan.
pub spec fn is_newer(memory: Memory, than: Memory) -> Bool {
  if memory.day != than.day { return memory.day > than.day }
  match (memory.event, than.event) {
    (:present(..), :expected(..)) => true
    (:expected(_, revision), :expected(_, other)) => revision > other
    else => false
  }
}

// Orders the news of where someone is at one hour, by when it arose and not by when it was heard.
// On the same day, a sighting beats every plan, and your own eyes beat a helper's.
pub fn freshness(memory: Memory) -> (Int, Bool, Int, Bool) {
  revision = if memory.event is :expected(_, it) { it } else { 0 }
  (memory.day, memory.event is :present(..), revision, not memory.is_hearsay)
}

// Whether this is a look at who was at the place and hour of some news of a person, since that news
// arose. A plan comes before its hour, so its own day counts too.
pub fn Memory.is_look_since(self, news: Memory) -> Bool {
  @event is :present(..)
    and not @is_hearsay
    and @place == news.place
    and @hour == news.hour
    and if news.event is :expected(..) { @day >= news.day } else { @day > news.day }
}

// People who compare notes pass on who and what was where, and keep the rest to themselves.
pub fn Memory.is_worth_telling(self) -> Bool {
  @event is :present(..)
    | :expected(..)
    | :lay(_)
    | :carried(..)
    | :set_out(..)
    | :uncovered(..)
    | :offered(..)
}
