// People know what's in their own pockets. Only claims use this, and it spells out for itself what
// each event shows, so that it shares no steps with sight.stet.
import ../cast { Person, Place, Thing }
import ../memory { Event, Memory }
import ../stage { Stage }
import ../town { Town }
import ./facts { fits }
import ./witnesses { only_those_there_remember, seen_on }

// Whether this shows where the thing is, be it lying or held.
pub spec fn locates(event: Event, thing: Thing) -> Bool {
  match event {
    :lay(it) | :set_out(_, it) | :uncovered(_, it) => it == thing
    :carried(_, it) | :took(_, it) | :gave(_, it, _) => it == thing
    else => false
  }
}

spec fn leaves_it_with(event: Event, person: Person) -> Bool {
  event is :carried(who, _) | :took(who, _) | :gave(_, _, who) and who == person
}

pub spec fn had_it_last(person: Person, thing: Thing, seen: [Memory]) -> Bool {
  opaque
  seen.filter(it => locates(it.event, thing)).last() is some(sight)
    and leaves_it_with(sight.event, person)
}

// Whether their last sight of a thing today was in their own hands.
pub spec fn seems_to_hold(person: Person, thing: Thing, town: Town) -> Bool {
  had_it_last(person, thing, seen_on(town.mind(person), town.day))
}

// Uncovering a thing shows it lying, so if it's picked up at once, that has to be seen last.
pub spec fn taking_comes_last(events: [Event], stage: Stage) -> Bool {
  every event in events {
    if event is :uncovered(who, thing) and stage.holds(who, thing) {
      events.last() == :took(who, thing)
    }
  }
}

// If these events show where a thing is, those who are there know whether they have it.
pub spec fn those_there_keep_track(
  place: Place,
  events: [Event],
  before: Town,
  after: Town,
) -> Bool {
  every person: Person {
    every thing: Thing {
      is_shown = after.stage.place(person) == place
        and any event in events { locates(event, thing) }
      seems_to_hold(person, thing, after)
        == if is_shown {
          after.stage.holds(person, thing)
        } else {
          seems_to_hold(person, thing, before)
        }
    }
  }
}

// To witness a true report of a thing is enough to keep track of it.
pub proof fn seeing_is_knowing(place: Place, events: [Event], before: Town, after: Town) {
  require after.day == before.day and only_those_there_remember(place, events, before, after)
  require every event in events { fits(event, place, after.stage) }
  require taking_comes_last(events, after.stage)
  claim those_there_keep_track(place, events, before, after)

  // The events go on the end of today's memories, so the last of them to show a thing decides.
  news = events.map(event => Memory { day: after.day, hour: after.hour, place, event })
  prove every person: Person {
    seen_on(after.mind(person), after.day)
      == seen_on(before.mind(person), after.day)
        + if after.stage.place(person) == place { news } else { [] }
  }

  prove every person: Person {
    every thing: Thing {
      had_it_last(person, thing, seen_on(before.mind(person), after.day) + news)
        == if any event in events { locates(event, thing) } {
          after.stage.holds(person, thing)
        } else {
          seems_to_hold(person, thing, before)
        }
    }
  } by {
    seen = seen_on(before.mind(person), after.day)
    the_last_sight_counts(person, thing, seen, news, after.stage.holds(person, thing))
  }
}

proof fn the_last_sight_counts(
  person: Person,
  thing: Thing,
  seen: [Memory],
  news: [Memory],
  is_held: Bool,
) {
  require if news.filter(it => locates(it.event, thing)).last() is some(sight) {
    leaves_it_with(sight.event, person) == is_held
  }

  claim had_it_last(person, thing, seen + news)
    == if any it in news { locates(it.event, thing) } {
      is_held
    } else {
      had_it_last(person, thing, seen)
    }
}

pub spec fn nobody_imagines_things(town: Town) -> Bool {
  every person: Person {
    every thing: Thing {
      town.stage.holds(person, thing) or not seems_to_hold(person, thing, town)
    }
  }
}

// At dawn nobody has a memory of today, so nobody can think that they hold what they don't.
pub proof fn nobody_has_seen_a_thing(town: Town) {
  require every person: Person {
    every it in town.mind(person).memories { it.day < town.day }
  }

  claim nobody_imagines_things(town)
}

// Someone has a thing just when their last sight of it today was in their own hands.
pub spec fn all_know_their_pockets(town: Town) -> Bool {
  every person: Person {
    every thing: Thing {
      seems_to_hold(person, thing, town) == town.stage.holds(person, thing)
    }
  }
}

// People still know what's in their pockets, if they did before.
pub spec fn nobody_loses_track(before: Town, after: Town) -> Bool {
  all_know_their_pockets(after) or not all_know_their_pockets(before)
}
