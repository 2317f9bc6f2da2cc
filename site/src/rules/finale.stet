// Whether midnight ends the loop.
import ./cast { Person, Station }
import ./town { Town }

// Whoever does a station's job at midnight. They have to be there, with the right thing, and mean
// to.
pub fn keeper(town: Town, station: Station) -> Person? {
  claim if result is some(person) {
    town.stage.holds(person, station.thing) and town.stage.place(person) == station.place
  }

  :held(person) = town.stage.spot(station.thing) else return none
  step = town.stage.step(person)
  means_to = person == :you or step.reason == :post(station)
  if step.place == station.place and town.stance(person).is_willing() and means_to {
    person
  } else {
    none
  }
}

pub fn ends_the_loop(town: Town) -> Bool {
  // It takes three different people, who all remember, and none of whom prefers the loop.
  claim if result {
    keeper(town, :lamp) is some(a)
      and keeper(town, :bell) is some(b)
      and keeper(town, :gate) is some(c)
      and a != b
      and b != c
      and a != c
      and every person in [a, b, c] { town.is_awake(person) and town.stance(person) != :lingering }
  }

  Station.all.all(station => keeper(town, station) is not none)
}
