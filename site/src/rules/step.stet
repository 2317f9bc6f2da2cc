// What one person does with one hour, and why.
import json { Json }
import ./cast { Person, Place, Station, Thing }

pub data Step {
  place: Place,
  task: Task = :idle,
  reason: Reason,
  // The day of the memory that a wakened person is acting on, if they have one.
  remembered_day: Int? = none,
}

pub type Task =
  | idle
  | make(Thing)
  | leave(Thing)
  | uncover(Thing)
  // Picking up only works on what's in plain sight, while fetching also searches the place.
  | pick_up(Thing)
  | fetch(Thing)
  | hand(Thing, to: Person)
  | wait_for(Thing)
  | meet(Person)
  | offer_swap
  | enjoy(Thing)

pub type Reason =
  | habit(Doing)
  | detour(Doing)
  // The rest are only for those who remember.
  | own_choice
  | breakfast
  | sleeping_in
  | favor
  | station(Station)
  | wish
  | perfect_day(doing: Literal)
  | mischief
  | hoarding
  | exploring

// What someone is seen to do on their routine or a detour. Most of it is always told the same way.
pub type Doing = plain(Literal) | worried(Worry) | relieved(Worry)

// The troubles that a day can put an end to.
pub type Worry = bank_call | last_sweep | no_mara | no_oil

// What you can ask of someone who remembers. A promise lasts until midnight.
pub type Favor = keep(Station) | bring(Thing, to: Person) | usual_day
pub Favor is Json

// Within an hour, things are set out before they're taken, and handed over before they're missed.
pub table turn(task: Task) -> Int {
  :make(_) or :leave(_) or :uncover(_) => 0
  :fetch(_)                            => 1
  :pick_up(_) or :hand(..)             => 2
  else                                 => 3
}

test "a thing is set out, then fetched, then picked up or handed over, and only then waited for" {
  set_out = each<Task>(:make(:loaf), :leave(:oil), :uncover(:crank))
  moved = each<Task>(:pick_up(:loaf), :hand(:oil, to: :tobias))
  needed = each<Task>(:wait_for(:oil), :enjoy(:ball), :offer_swap)
  expect turn(set_out) < turn(:fetch(:loaf)) < turn(moved) < turn(needed)
}
