// Why a verdict can be believed: people know what's in their own pockets, so what a helper has seen
// by midnight settles their promise, and nothing alters that day afterward. Only claims use this.
import ../cast { Hour, Person, Station, Thing, last_hour }
import ../finale { does_the_job }
import ../game { Game }
import ../heart { prefers_the_loop }
import ../memory { Memory }
import ../mind { Mind }
import ../story { Story, will_tell }
import ../town { Town }
import ../verdict { holder_in, is_last_promise, places, verdict }
import ./witnesses { firsthand }

// All that someone witnessed on one day, in order.
pub spec fn seen_on(mind: Mind, day: Int) -> [Memory] {
  opaque
  mind.memories.filter(it => not it.is_hearsay and it.day == day)
}

// For those who remember, no day but today gains or loses anything that they witnessed.
pub spec fn the_past_stands(before: Town, after: Town) -> Bool {
  every person: Person {
    every day: Int {
      day == after.day
        or not after.is_awake(person)
        or seen_on(after.mind(person), day) == seen_on(before.mind(person), day)
    }
  }
}

pub spec fn had_it_last(person: Person, thing: Thing, seen: [Memory]) -> Bool {
  opaque
  seen.filter(it => places(it.event, thing)).last() is some(sight)
    and holder_in(sight.event) == person
}

// Whether their last sight of a thing today was in their own hands.
pub spec fn seems_to_hold(person: Person, thing: Thing, town: Town) -> Bool {
  had_it_last(person, thing, seen_on(town.mind(person), town.day))
}

pub proof fn the_last_sight_counts(
  person: Person,
  thing: Thing,
  seen: [Memory],
  news: [Memory],
  is_held: Bool,
) {
  require every it in news {
    not places(it.event, thing) or (holder_in(it.event) == person) == is_held
  }

  claim had_it_last(person, thing, seen + news)
    == if any it in news { places(it.event, thing) } {
      is_held
    } else {
      had_it_last(person, thing, seen)
    }
}

pub spec fn nobody_imagines_things(town: Town) -> Bool {
  every person: Person {
    every thing: Thing {
      town.stage.holds(person, thing) or not seems_to_hold(person, thing, town)
    }
  }
}

pub proof fn nobody_has_seen_a_thing(town: Town) {
  require every person: Person {
    every it in town.mind(person).memories { it.day < town.day }
  }

  claim nobody_imagines_things(town)
}

// Someone has a thing just when their last sight of it today was in their own hands.
pub spec fn all_know_their_pockets(town: Town) -> Bool {
  every person: Person {
    every thing: Thing {
      seems_to_hold(person, thing, town) == town.stage.holds(person, thing)
    }
  }
}

// A helper who has come to do a job doesn't prefer the loop.
pub spec fn posts_are_meant(town: Town) -> Bool {
  every person: Person {
    if town.is_awake(person) and town.stage.step(person).reason is :post(_) {
      not prefers_the_loop(town.mind(person), town.day)
    }
  }
}

// At midnight, what a helper has seen earns "Kept." for a job just when they're the one doing it.
pub proof fn a_job_is_kept_just_when_done(
  game: Game,
  helper: Person,
  station: Station,
  index: Int,
) {
  seen = seen_on(game.town.mind(helper), game.town.day)

  require game.phase != :daytime and helper != :you and game.town.is_awake(helper)
  require is_last_promise(helper, :keep(station), seen, index)

  claim (verdict(helper, seen) == :kept) == does_the_job(helper, station, game.town)

  town = game.town
  prove had_it_last(helper, station.thing, seen) == town.stage.holds(helper, station.thing)
  if does_the_job(helper, station, town) {
    arrival = firsthand(:present(helper, :post(station)), helper, town)
    prove town.mind(helper).memories.has(arrival)
    prove seen.has(arrival)
    prove arrival.place == station.place and town.stage.holds(helper, station.thing)
  }
}

// A finished day that they tell is judged on all that they witnessed that day, and on nothing else.
pub proof fn a_story_judges_whole_days(mind: Mind, today: Int, now: Hour, told: Memory) {
  require every memory in mind.memories { memory.day <= today }
  require told.day < today and will_tell(told, mind, today)
  claim Story(mind, today, now).verdict(told.day) == verdict(mind.person, seen_on(mind, told.day))

  proof one_day_of(mind.memories, it => will_tell(it, mind, today), told.day)
}

proof fn one_day_of(memories: [Memory], is_told: fn(Memory) -> Bool, day: Int) {
  require every it in memories { it.day != day or is_told(it) == not it.is_hearsay }
  claim memories.filter(is_told).filter(it => it.day == day)
    == memories.filter(it => not it.is_hearsay and it.day == day)

  if memories.size > 0 { one_day_of(memories[..memories.size - 1], is_told, day) }
}
