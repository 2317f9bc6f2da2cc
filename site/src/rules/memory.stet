// What can be witnessed, and so remembered.
import ./cast { Hour, Person, Place, Thing }
import ./heart { Stance }
import ./step { Favor, Reason }

pub type Event =
  | present(Person, Reason)
  | lay(Thing)
  | carried(Person, Thing)
  | set_out(Person, Thing)
  | uncovered(Person, Thing)
  | took(Person, Thing)
  | missed(Person, Thing)
  | gave(Person, Thing, to: Person)
  | declined(Person, Thing, from: Person)
  | stood_up(Person, by: Person)
  | offered(Person, Thing, price: Thing)
  | enjoyed(Person, Thing)
  | promised(Person, Favor)
  | talked(Person, Stance)
  // Someone said that they'd be at this place at this hour.
  | expected(Person)

// Days count from 1, for the first Tuesday.
pub data Memory { day: Int, hour: Hour, place: Place, event: Event, is_hearsay: Bool = false }

pub fn Memory.is_same_scene(self, other: Memory) -> Bool {
  @day == other.day and @hour == other.hour and @place == other.place
}

// People who compare notes pass on who and what was where, and keep the rest to themselves.
pub fn Memory.is_worth_telling(self) -> Bool {
  @event is :present(..)
    | :expected(_)
    | :lay(_)
    | :carried(..)
    | :set_out(..)
    | :uncovered(..)
    | :offered(..)
}
