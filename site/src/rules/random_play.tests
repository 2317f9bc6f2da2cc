// The brief's rules, checked after every move of games that are played at random.
import ../helpers/games { stay_until }
import ../helpers/players { play_at_random }
import ./cast { Person, Place, Station, Thing, last_hour, residents }
import ./finale
import ./game { Game }
import ./memory { Event, Memory }
import ./recall { Recall }
import ./routines { routine }
import ./stage { spot_at_dawn }

test "every morning, things and sleepers are just as they were on the first" (seed: u8) {
  first = Game().town
  play_at_random(seed, (before, after) => {
    if after.town.day == before.town.day { return }
    for thing in Thing.all {
      expect after.town.stage.spot(thing) == first.stage.spot(thing)
    }

    for person in residents.filter(person => not after.town.is_awake(person)) {
      expect after.town.stage.step(person) == first.stage.step(person)
      expect after.town.mind(person).memories.all(it => it.day == after.town.day and it.hour == 0)
    }
  })
}

test "the wakened never forget, and witness only where they are" (seed: u8) {
  play_at_random(seed, (before, after) => {
    for person in Person.all.filter(person => after.town.is_awake(person)) {
      (kept, memories) = (before.town.mind(person).memories, after.town.mind(person).memories)
      expect memories[..kept.size] == kept
      expect memories[kept.size..].all(
        it => it.is_hearsay or it.place == after.town.stage.place(person)
      )
    }
  })
}

// Merely seeing someone or something different isn't enough to divert a sleeper.
fn happened_to(memory: Memory, person: Person) -> Bool {
  memory.event is :gave(_, _, who) | :missed(who, _) | :stood_up(who, _) and who == person
}

test "a sleeper only leaves their routine after something that an untouched Tuesday lacks" (
  seed: u8,
) {
  var untouched = Game()
  stay_until(edit untouched, last_hour)
  play_at_random(seed, (_, game) => {
    for person in residents.filter(person => not game.town.is_awake(person)) {
      if game.town.stage.step(person) == routine(person)[game.town.hour] { continue }
      usual = untouched.town.mind(person).memories
      expect game.town.mind(person).memories.any(memory => {
        memory.hour < game.town.hour
          and happened_to(memory, person)
          and not usual.has(Memory { ..memory, day: 1 })
      })
    }
  })
}

test "the wakened know from memory what's in their own pockets" (seed: u8) {
  play_at_random(seed, (_, game) => {
    for person in residents.filter(person => game.town.is_awake(person)) {
      recall = Recall { mind: game.town.mind(person), day: game.town.day, hour: game.town.hour }
      for thing in Thing.all {
        expect recall.is_holding(thing) == game.town.stage.holds(person, thing)
      }
    }
  })
}

test "no resident does a job at midnight without having promised to" (seed: u8) {
  play_at_random(seed, (_, game) => {
    for station in Station.all {
      keeper = finale.keeper(game.town, station) else continue
      expect keeper == :you or game.town.outlook(keeper).promise_of(keeper) == :keep(station)
    }
  })
}

test "from what people saw for themselves, you can tell where every thing is" (seed: u8) {
  var spots = Thing.all.map(spot_at_dawn)
  play_at_random(seed, (before, after) => {
    if after.town.day > before.town.day {
      spots = Thing.all.map(spot_at_dawn)
      return
    }

    for place in Place.all {
      accounts = after.town.stage.people_at(place).map(person => newly_seen(before, after, person))
      account = accounts.first() else continue
      expect accounts.all(other => other == account)
      for event in account {
        match event {
          :lay(thing) => expect spots[Int(thing)] == :lying(place)
          :carried(who, thing) => expect spots[Int(thing)] == :held(who)
          :set_out(_, thing) | :uncovered(_, thing) => spots[Int(thing)] = :lying(place)
          :took(who, thing) | :gave(_, thing, who) => spots[Int(thing)] = :held(who)
          else => {}
        }
      }
    }

    expect spots == Thing.all.map(thing => after.town.stage.spot(thing))
  })
}

fn newly_seen(before: Game, after: Game, person: Person) -> List<Event> {
  after.town.mind(person).memories[before.town.mind(person).memories.size..]
    .filter(memory => not memory.is_hearsay)
    .map(memory => memory.event)
}
