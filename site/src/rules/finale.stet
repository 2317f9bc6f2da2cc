// Whether midnight ends the loop.
import ./cast { Person, Station }
import ./heart { prefers_the_loop }
import ./town { Town }

// Someone who remembers, and doesn't prefer the loop, has come to this job with what it takes.
pub spec fn does_the_job(person: Person, station: Station, town: Town) -> Bool {
  town.is_awake(person)
    and not prefers_the_loop(town.mind(person), town.day)
    and (person == :you or town.stage.step(person).reason == :station(station))
    and match station {
      :lamp => town.stage.place(person) == :lighthouse and town.stage.holds(person, :oil)
      :bell => town.stage.place(person) == :chapel and town.stage.holds(person, :clapper)
      :gate => town.stage.place(person) == :mill and town.stage.holds(person, :crank)
    }
}

// Whoever does a station's job at midnight. They have to be there, with the right thing, and mean
// to.
pub fn keeper(town: Town, station: Station) -> Person? {
  claim every person: Person { (result == person) == does_the_job(person, station, town) }

  :held(person) = town.stage.spot(station.thing) else return none
  step = town.stage.step(person)
  means_to = person == :you or step.reason == :station(station)
  if step.place == station.place and town.stance(person).is_willing() and means_to {
    person
  } else {
    none
  }
}

pub fn ends_the_loop(town: Town) -> Bool {
  // It takes three different people, who all remember, and none of whom prefers the loop.
  claim if result {
    keeper(town, :lamp) is some(a)
      and keeper(town, :bell) is some(b)
      and keeper(town, :gate) is some(c)
      and a != b
      and b != c
      and a != c
      and every person in [a, b, c] {
        town.is_awake(person) and town.stance(person) != :prefers_the_loop
      }
  }

  // And nothing more is asked.
  claim result == every station: Station {
    any person: Person { does_the_job(person, station, town) }
  }

  Station.all.all(station => keeper(town, station) is not none)
}
