// Why a verdict can be believed: people know what's in their own pockets, so what a helper has seen
// by midnight settles their promise, and nothing alters that day afterward. Only claims use this.
import ../cast { Hour, Person, Station }
import ../finale { does_the_job }
import ../game { Game }
import ../heart { prefers_the_loop }
import ../memory { Memory }
import ../mind { Mind }
import ../story { Story, will_tell }
import ../town { Town }
import ../verdict { is_last_promise, verdict }
import ./pockets { had_it_last }
import ./witnesses { firsthand, seen_on }

// A helper who has come to do a job doesn't prefer the loop.
pub spec fn stations_are_meant(town: Town) -> Bool {
  every person: Person {
    if town.is_awake(person) and town.stage.step(person).reason is :station(_) {
      not prefers_the_loop(town.mind(person), town.day)
    }
  }
}

// At midnight, what a helper has seen earns "Kept." for a job just when they're the one doing it.
pub proof fn a_job_is_kept_just_when_done(
  game: Game,
  helper: Person,
  station: Station,
  index: Int,
) {
  seen = seen_on(game.town.mind(helper), game.town.day)

  require game.phase != :daytime and helper != :you and game.town.is_awake(helper)
  require is_last_promise(helper, :keep(station), seen, index)

  claim (verdict(helper, seen) == :kept) == does_the_job(helper, station, game.town)

  town = game.town
  prove had_it_last(helper, station.thing, seen) == town.stage.holds(helper, station.thing)
  if does_the_job(helper, station, town) {
    arrival = firsthand(:present(helper, :station(station)), helper, town)
    prove town.mind(helper).memories.has(arrival)
    prove seen.has(arrival)
    prove arrival.place == station.place and town.stage.holds(helper, station.thing)
  }
}

// A finished day that they tell is judged on all that they witnessed that day, and on nothing else.
pub proof fn a_story_judges_whole_days(mind: Mind, today: Int, now: Hour, told: Memory) {
  require every memory in mind.memories { memory.day <= today }
  require told.day < today and will_tell(told, mind, today)
  claim Story(mind, today, now).verdict(told.day) == verdict(mind.person, seen_on(mind, told.day))

  proof one_day_of(mind.memories, it => will_tell(it, mind, today), told.day)
}

proof fn one_day_of(memories: [Memory], is_told: fn(Memory) -> Bool, day: Int) {
  require every it in memories { it.day != day or is_told(it) == not it.is_hearsay }
  claim memories.filter(is_told).filter(it => it.day == day)
    == memories.filter(it => not it.is_hearsay and it.day == day)

  if memories.size > 0 { one_day_of(memories[..memories.size - 1], is_told, day) }
}
