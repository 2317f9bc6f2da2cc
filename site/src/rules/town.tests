import ./stage { spot_at_dawn }

// Spends each of the coming hours at one of these places.
fn Town.walk(edit self, places: [Place]) {
  for place in places { @go(place) }
}

fn Town.wait_until(edit self, hour: Hour) {
  while @hour < hour { @go(:inn) }
}

test "on an untouched Tuesday everyone keeps their routine, and nothing surprises them" {
  var town = Town()
  for hour in 0..=last_hour {
    town.wait_until(hour)
    for person in residents {
      expect town.stage.step(person) == routine(person)[hour]
      expect not town.mind(person).memories.any(memory => sleeper.is_surprising(memory, person))
    }
  }
}

test "taking the oil diverts Felix, and only reaches Tobias when it fails to arrive" {
  var town = Town()
  town.walk([:quay, :quay])
  town.perform(:you, :pick_up(:oil))
  town.go(:inn)
  expect town.stage.place(:felix) == :quay
  town.go(:inn)
  expect town.stage.place(:felix) == :yard and town.stage.place(:tobias) == :lighthouse
  town.go(:inn)
  expect town.stage.place(:tobias) == :quay
  town.go(:inn)
  expect town.stage.place(:tobias) == :mill and town.stage.spot(:tin) == :lying(:mill)
  town.go(:inn)
  expect town.stage.step(:tobias) == routine(:tobias)[7]
}

test "taking the loaf delays Pip's digging from 2 pm to 4 pm" {
  var town = Town()
  town.go(:bakery)
  town.perform(:you, :pick_up(:loaf))
  town.wait_until(4)
  expect town.stage.spot(:crank) == :hidden(:beach)
  town.go(:beach)
  expect town.stage.spot(:crank) == :lying(:beach)
}

test "only those who are there witness something" {
  var town = Town()
  town.perform(:you, :pick_up(:novel))
  witnesses = Person.all.filter(person => {
    town.mind(person).memories.any(memory => memory.event == :took(:you, :novel))
  })

  expect witnesses == [:you, :felix, :pip]
}

test "midnight puts things back, and only you and the chosen one remember" {
  var town = Town()
  town.perform(:you, :pick_up(:novel))
  town.wait_until(last_hour)
  town.begin_again(:pip)
  expect Thing.all.all(thing => town.stage.spot(thing) == spot_at_dawn(thing))
  rememberers = Person.all.filter(person => town.mind(person).memories.any(it => it.day == 1))
  expect rememberers == [:you, :pip]
}

test "a sleeper who's given what they long for enjoys it, and is ready for that day only" {
  var town = Town()
  town.walk([:chapel, :chapel])
  town.perform(:you, :pick_up(:fiddle))
  town.go(:quay)
  town.perform(:you, :hand(:fiddle, to: :felix))
  town.wait_until(6)
  expect town.stage.step(:felix) == routine(:felix)[6] and not heart.is_ready(town.mind(:felix))
  town.go(:inn)
  expect town.stage.place(:felix) == :inn and heart.is_ready(town.mind(:felix))
  town.go(:inn)
  town.begin_again(none)
  expect not heart.is_ready(town.mind(:felix))
}

test "waking Ines leaves the oil aboard, and upsets the day of three sleepers" {
  var town = Town()
  town.wait_until(last_hour)
  town.begin_again(:ines)
  expect town.stage.place(:ines) == :inn
  town.wait_until(5)
  expect town.stage.holds(:ines, :oil)
  expect town.stage.place(:felix) == :lighthouse
  expect town.stage.place(:tobias) == :quay
  expect town.stage.place(:bram) == :quay
}

test "a sleeper goes back to their routine if what was missing is handed to them" {
  var town = Town()
  town.go(:bakery)
  town.perform(:you, :pick_up(:loaf))
  town.walk([:bakery, :bakery])
  expect town.stage.place(:pip) == :bakery
  town.perform(:you, :hand(:loaf, to: :pip))
  town.go(:inn)
  expect town.stage.step(:pip) == routine(:pip)[4]
}

// The morning is spent at two places, pocketing all that's there. `check` is then shown each later
// hour, with you beside each resident in turn.
fn after_each_theft(check: fn(Town, Person)) {
  var town = Town()
  for place in [each(Place.all), each(Place.all)] {
    town.go(place)
    for thing in town.stage.things(:lying(place)) + town.stage.things(:hidden(place)) {
      town.perform(:you, :fetch(thing))
    }
  }

  for person in residents.filter(person => town.is_with_you(person)) { check(town, person) }
  while town.hour < last_hour {
    before = copy town
    town.go(:inn)
    for person in residents {
      var beside = copy before
      beside.go(town.stage.place(person))
      check(beside, person)
    }
  }
}

test "a sleeper takes what they've missed, and goes on as if they never had" {
  after_each_theft((town, person) => {
    for thing in town.stage.things(:held(:you)) {
      var later = copy town
      later.perform(:you, :hand(thing, to: person))
      memories = town.mind(person).memories
      if not memories.any(memory => memory.event == :missed(person, thing)) {
        expect later.stage.holds(person, thing) == heart.accepts(person, :asleep, thing)
        continue
      }

      expect later.stage.holds(person, thing)
      var untroubled = Mind(person)
      untroubled.remember(memories.filter(memory => memory.event != :missed(person, thing)))
      expect sleeper.plans(later.mind(person), 1, town.hour).map(plan => plan.place)
        == sleeper.plans(untroubled, 1, town.hour).map(plan => plan.place)
    }
  })
}
