// How a helper's last promise of a day turned out, going by what they saw that day.
import ./cast { Hour, Person, Place, Thing }
import ./memory { Event, Memory }
import ./stage { Spot }

pub type Verdict = kept | broken(Setback, wish_hours: List<Hour>)

pub type Setback =
  | refused(by: Person)
  | never_found(Person)
  // With no holder, it was lying there.
  | last_saw(Thing, holder: Person?, Place, Hour)
  | never_saw(Thing)

// `seen` is all that the helper witnessed on one finished day, in order.
pub fn verdict(helper: Person, seen: [Memory]) -> Verdict? {
  index = try seen.find_last_where(it => it.event is :promised(who, _) and who == helper)
  :promised(_, favor) = seen[index].event else panic("it was found as a promise")
  since = seen[index + 1..]

  setback = match favor {
    :usual_day => return none
    :keep(station) => {
      was_there = seen.any(it => it.event == :present(helper, :post(station)))
      if was_there and ends_up_with(helper, station.thing, seen) { return :kept }
      last_sight(station.thing, seen)
    }
    :bring(thing, to) => {
      if since.any(it => it.event == :gave(helper, thing, to)) { return :kept }
      if since.any(it => it.event == :declined(to, thing, from: helper)) {
        Setback.refused(to)
      } else if ends_up_with(helper, thing, seen) {
        Setback.never_found(to)
      } else {
        last_sight(thing, seen)
      }
    }
  }

  wishing = since.filter(it => it.event is :present(who, :wish | :perfect_day(_)) and who == helper)
  :broken(setback, wishing.map(it => it.hour))
}

fn ends_up_with(person: Person, thing: Thing, seen: [Memory]) -> Bool {
  seen.filter_map(it => spot_shown(it, thing)).last() == :held(person)
}

fn last_sight(thing: Thing, seen: [Memory]) -> Setback {
  sight = seen.last_where(it => spot_shown(it, thing) is not none) else return :never_saw(thing)
  holder = if spot_shown(sight, thing) is some(:held(who)) { some(who) } else { none }
  :last_saw(thing, holder, sight.place, sight.hour)
}

// Where a memory leaves a thing, if it's a sight of that thing.
fn spot_shown(memory: Memory, thing: Thing) -> Spot? {
  match memory.event {
    :lay(it) | :set_out(_, it) | :uncovered(_, it) if it == thing => :lying(memory.place)
    :carried(who, it) | :took(who, it) | :gave(_, it, who) if it == thing => :held(who)
    else => none
  }
}
