// How sleepers react when their Tuesday goes differently.
import ./cast { Person, Place, Thing }
import ./memory { Event }
import ./step { Step, Task }

// What can reach a sleeper. Not every incident is a incident, or has a detour.
pub type Incident = given(Thing) | missing(Thing) | stood_up_by(Person)

// Only what happens to the person themselves counts as reaching them.
pub fn incident_in(event: Event, person: Person) -> Incident? {
  match event {
    :gave(_, thing, to) if to == person => :given(thing)
    :missed(who, thing) if who == person => :missing(thing)
    :stood_up(who, by) if who == person => :stood_up_by(by)
    else => none
  }
}

fn at(place: Place, doing: Literal, task: Task = :idle) -> Step {
  Step { place, task, reason: :detour(:plain(doing)) }
}

// The steps that replace a routine, from the hour after the incident.
pub table detour(person: Person, incident: Incident) -> List<Step> {
  :mara   | :stood_up_by(:ines)   => [
    at(:quay, "has shut the shop, since Ines never came for her bun."),
    at(:yard, "asks, casually, if anyone has seen Ines."),
    at(:bakery, "ices a cake, late and in a hurry.", task: :make(:cake)),
  ]
  :mara   | :given(:flowers)      => [at(:quay, "has left the shop open, and is smiling at the water.")]
  :ines   | :stood_up_by(:mara)   => [
    at(:inn, "found no Mara at the bakery, and is looking here.", task: :hand(:flowers, to: :mara)),
    Step { place: :chapel, reason: :detour(:worried(:no_mara)) },
  ]
  :ines   | :stood_up_by(:bram)   => [at(:inn, "found no Bram at the yard, and asks after him.")]
  :ines   | :given(:flowers)      => [
    at(
      :bakery,
      "has been handed flowers, and is out of excuses.",
      task: :hand(:flowers, to: :mara),
    ),
  ]
  :felix  | :missing(:oil)        => [
    at(:yard, "asks who has walked off with the lighthouse's oil."),
    at(:lighthouse, "has come to apologize for the oil."),
  ]
  :felix  | :stood_up_by(:tobias) => [
    at(:inn, "is still lugging the oil about, since Tobias was out."),
    at(:beach, "has tried everywhere else for Tobias."),
    at(:post, "sweeps behind the counter, late.", task: :uncover(:letter)),
  ]
  :tobias | :stood_up_by(:felix)  => [
    at(:post, "is still waiting for Felix to open the counter."),
    at(:inn, "complains that Felix never opened up."),
  ]
  :tobias | :missing(:oil)        => [
    at(:quay, "has come down to find out what became of his oil."),
    at(:mill, "never got his oil, and ransacks the mill for some.", task: :uncover(:tin)),
  ]
  :tobias | :given(:letter)       => [at(:post, "has read his letter, and wires back: COMING.")]
  :agnes  | :stood_up_by(:mara)   => [
    at(:inn, "found the bakery shut, and begs a crust here."),
    at(:chapel, "turns out the vestry cupboard, late.", task: :uncover(:fiddle)),
  ]
  :pip    | :missing(:loaf)       => [
    at(:bakery, "daren't go home without the loaf."),
    at(:inn, "peels potatoes for coming home with no loaf."),
    at(:beach, "is let out at last, and digs for treasure.", task: :uncover(:crank)),
    at(:beach, "claims the beach for the crown.", task: :pick_up(:crank)),
  ]
  :pip    | :missing(:crank)      => [at(:mill, "found his treasure gone, and is hunting pirates.")]
  :pip    | :stood_up_by(:bram)   => [at(:quay, "found no Bram, and asks the gulls about boats.")]
  :pip    | :given(:cake)         => [at(:inn, "shows everyone his cake, twice.")]
  :bram   | :stood_up_by(:ines)   => [at(:quay, "has come to see why Ines never turned up.")]
  :bram   | :given(:loaf)         => [at(:quay, "eats a whole loaf in the sun.")]
  :bram   | :given(:tin)          => [at(:post, "telephones the bank, and enjoys it.")]
  else                            => []
}
