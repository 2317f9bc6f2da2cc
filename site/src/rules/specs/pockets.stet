// People know what's in their own pockets. Only claims use this, and it spells out for itself what
// each event shows, so that it shares no steps with sight.stet.
import ../cast { Person, Thing }
import ../memory { Event, Memory }
import ../stage { Stage }
import ../town { Town }
import ./witnesses { seen_on }

// Whether this shows where the thing is, be it lying or held.
pub spec fn locates(event: Event, thing: Thing) -> Bool {
  match event {
    :lay(it) | :set_out(_, it) | :uncovered(_, it) => it == thing
    :carried(_, it) | :took(_, it) | :gave(_, it, _) => it == thing
    else => false
  }
}

spec fn leaves_it_with(event: Event, person: Person) -> Bool {
  event is :carried(who, _) | :took(who, _) | :gave(_, _, who) and who == person
}

pub spec fn had_it_last(person: Person, thing: Thing, seen: [Memory]) -> Bool {
  opaque
  seen.filter(it => locates(it.event, thing)).last() is some(sight)
    and leaves_it_with(sight.event, person)
}

// Whether their last sight of a thing today was in their own hands.
pub spec fn seems_to_hold(person: Person, thing: Thing, town: Town) -> Bool {
  had_it_last(person, thing, seen_on(town.mind(person), town.day))
}

// Uncovering a thing shows it lying, so if it's picked up at once, that has to be seen last.
pub spec fn taking_comes_last(events: [Event], stage: Stage) -> Bool {
  every event in events {
    if event is :uncovered(who, thing) and stage.holds(who, thing) {
      events.last() == :took(who, thing)
    }
  }
}

pub proof fn the_last_sight_counts(
  person: Person,
  thing: Thing,
  seen: [Memory],
  news: [Memory],
  is_held: Bool,
) {
  require if news.filter(it => locates(it.event, thing)).last() is some(sight) {
    leaves_it_with(sight.event, person) == is_held
  }

  claim had_it_last(person, thing, seen + news)
    == if any it in news { locates(it.event, thing) } {
      is_held
    } else {
      had_it_last(person, thing, seen)
    }
}

pub spec fn nobody_imagines_things(town: Town) -> Bool {
  every person: Person {
    every thing: Thing {
      town.stage.holds(person, thing) or not seems_to_hold(person, thing, town)
    }
  }
}

pub proof fn nobody_has_seen_a_thing(town: Town) {
  require every person: Person {
    every it in town.mind(person).memories { it.day < town.day }
  }

  claim nobody_imagines_things(town)
}

// Someone has a thing just when their last sight of it today was in their own hands.
pub spec fn all_know_their_pockets(town: Town) -> Bool {
  every person: Person {
    every thing: Thing {
      seems_to_hold(person, thing, town) == town.stage.holds(person, thing)
    }
  }
}

// People still know what's in their pockets, if they did before.
pub spec fn nobody_loses_track(before: Town, after: Town) -> Bool {
  all_know_their_pockets(after) or not all_know_their_pockets(before)
}
