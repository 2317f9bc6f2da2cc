// How a helper's last promise of a day turned out, going by what they saw that day.
import ./cast { Hour, Person, Place, Thing, last_hour }
import ./memory { Memory }
import ./sight { Sight, last_sight }
import ./specs/pockets { had_it_last }
import ./step { Favor }

pub type Verdict = kept | broken(Setback, wish_hours: List<Hour>)

pub type Setback =
  | refused(by: Person)
  | never_found(Person)
  // With no holder, it was lying there.
  | last_saw(Thing, holder: Person?, Place, Hour)
  | never_saw(Thing)

pub spec fn is_last_promise(helper: Person, favor: Favor, seen: [Memory], index: Int) -> Bool {
  0 <= index < seen.size
    and seen[index].event == :promised(helper, favor)
    and every later in index + 1..seen.size {
      not (seen[later].event is :promised(who, _) and who == helper)
    }
}

// `seen` is all that the helper witnessed on one finished day, in order.
pub fn verdict(helper: Person, seen: [Memory]) -> Verdict? {
  claim result is none or any it in seen { it.event is :promised(who, _) and who == helper }

  // Only the last promise counts. A delivery is kept just when they hand it over after that, and a
  // job when they end the day at their station with its thing.
  claim every at, promise in seen {
    if promise.event is :promised(_, last) and is_last_promise(helper, last, seen, at) {
      match last {
        :usual_day => result is none
        :bring(thing, to) => result is not none
          and (result == :kept)
            == any later in at + 1..seen.size { seen[later].event == :gave(helper, thing, to) }
        :keep(station) => result is not none
          and (result == :kept)
            == (had_it_last(helper, station.thing, seen) and any it in seen {
              (it.hour, it.place, it.event)
                == (last_hour, station.place, :present(helper, :station(station)))
            })
      }
    }
  }

  index = try seen.find_last_where(it => it.event is :promised(who, _) and who == helper)
  :promised(_, favor) = seen[index].event else panic("it was found as a promise")
  since = seen[index + 1..]

  setback = match favor {
    :usual_day => return none
    :keep(station) => {
      was_there = seen.any(it => {
        it.hour == last_hour
          and it.place == station.place
          and it.event == :present(helper, :station(station))
      })

      sight = final_sight(station.thing, seen)
      if was_there and sight?.holder == helper { return :kept }
      where_it_got_to(station.thing, sight)
    }
    :bring(thing, to) => {
      if since.any(it => it.event == :gave(helper, thing, to)) { return :kept }
      sight = final_sight(thing, seen)
      if since.any(it => it.event == :declined(to, thing, from: helper)) {
        Setback.refused(to)
      } else if sight?.holder == helper {
        Setback.never_found(to)
      } else {
        where_it_got_to(thing, sight)
      }
    }
  }

  wishing = since.filter(it => it.event is :present(who, :wish | :perfect_day(_)) and who == helper)
  :broken(setback, wishing.map(it => it.hour))
}

fn final_sight(thing: Thing, seen: [Memory]) -> Sight? {
  claim every person: Person {
    (result?.holder == person) == had_it_last(person, thing, seen)
  }

  last_sight(thing, seen, _ => true)
}

fn where_it_got_to(thing: Thing, sight: Sight?) -> Setback {
  Sight { memory, holder } = sight else return :never_saw(thing)
  :last_saw(thing, holder, memory.place, memory.hour)
}
