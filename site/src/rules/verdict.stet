// How a helper's last promise of a day turned out, going by what they saw that day.
import ./cast { Hour, Person, Place, Thing, last_hour }
import ./memory { Event, Memory }
import ./recall { shows_thing }
import ./specs/verdicts { had_it_last }
import ./step { Favor }

pub type Verdict = kept | broken(Setback, wish_hours: List<Hour>)

pub type Setback =
  | refused(by: Person)
  | never_found(Person)
  // With no holder, it was lying there.
  | last_saw(Thing, holder: Person?, Place, Hour)
  | never_saw(Thing)

pub spec fn is_last_promise(helper: Person, favor: Favor, seen: [Memory], index: Int) -> Bool {
  0 <= index < seen.size
    and seen[index].event == :promised(helper, favor)
    and every later in index + 1..seen.size {
      not (seen[later].event is :promised(who, _) and who == helper)
    }
}

// `seen` is all that the helper witnessed on one finished day, in order.
pub fn verdict(helper: Person, seen: [Memory]) -> Verdict? {
  claim result is none or any it in seen { it.event is :promised(who, _) and who == helper }

  // Only the last promise counts. A delivery is kept just when they hand it over after that, and a
  // job when they end the day at their post with its thing.
  claim every at, promise in seen {
    if promise.event is :promised(_, last) and is_last_promise(helper, last, seen, at) {
      match last {
        :usual_day => result is none
        :bring(thing, to) => result is not none
          and (result == :kept)
            == any later in at + 1..seen.size { seen[later].event == :gave(helper, thing, to) }
        :keep(station) => result is not none
          and (result == :kept)
            == (had_it_last(helper, station.thing, seen) and any it in seen {
              (it.hour, it.place, it.event)
                == (last_hour, station.place, :present(helper, :post(station)))
            })
      }
    }
  }

  index = try seen.find_last_where(it => it.event is :promised(who, _) and who == helper)
  :promised(_, favor) = seen[index].event else panic("it was found as a promise")
  since = seen[index + 1..]

  setback = match favor {
    :usual_day => return none
    :keep(station) => {
      was_there = seen.any(it => {
        it.hour == last_hour
          and it.place == station.place
          and it.event == :present(helper, :post(station))
      })

      if was_there and ends_up_with(helper, station.thing, seen) { return :kept }
      last_sight(station.thing, seen)
    }
    :bring(thing, to) => {
      if since.any(it => it.event == :gave(helper, thing, to)) { return :kept }
      if since.any(it => it.event == :declined(to, thing, from: helper)) {
        Setback.refused(to)
      } else if ends_up_with(helper, thing, seen) {
        Setback.never_found(to)
      } else {
        last_sight(thing, seen)
      }
    }
  }

  wishing = since.filter(it => it.event is :present(who, :wish | :perfect_day(_)) and who == helper)
  :broken(setback, wishing.map(it => it.hour))
}

fn ends_up_with(person: Person, thing: Thing, seen: [Memory]) -> Bool {
  claim result == had_it_last(person, thing, seen)

  seen.filter(it => places(it.event, thing)).last() is some(sight)
    and holder_in(sight.event) == person
}

fn last_sight(thing: Thing, seen: [Memory]) -> Setback {
  sight = seen.last_where(it => places(it.event, thing) or shows_thing(it.event, thing))
    else return :never_saw(thing)
  :last_saw(thing, holder_in(sight.event), sight.place, sight.hour)
}

// Whether this says where the thing is left. Uncovering doesn't, since it may be taken at once.
pub fn places(event: Event, thing: Thing) -> Bool {
  event is :lay(it) | :set_out(_, it) | :carried(_, it) | :took(_, it) | :gave(_, it, _)
    and it == thing
}

pub fn holder_in(event: Event) -> Person? {
  if event is :carried(who, _) | :took(who, _) | :gave(_, _, who) { who } else { none }
}
