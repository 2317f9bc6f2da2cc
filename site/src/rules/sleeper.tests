import ../helpers/memories { saw }
import ./cast { Place, Thing, residents }
import ./memory { Event }
import ./routines { routine }

// Where a sleeper is from 6 am to 10 pm, having these memories.
fn day_of(person: Person, memories: [Memory]) -> List<Place> {
  var mind = Mind(person)
  mind.remember(memories)
  List.filled_by(last_hour + 1, hour => next_step(mind, hour).place)
}

const no_loaf = saw(1, 2, :bakery, :missed(:pip, :loaf))

test "a detour starts in the hour after the surprise, and the routine resumes when it's over" {
  expect day_of(:pip, [no_loaf])
    == [:inn, :quay, :bakery, :bakery, :inn, :beach, :beach, :inn, :inn]
}

test "a later surprise cuts in on a detour, which then carries on" {
  cake = saw(1, 4, :inn, :gave(:you, :cake, to: :pip))
  expect day_of(:pip, [no_loaf, cake])[3..=6] == [:bakery, :inn, :inn, :beach]
}

test "being stood up on another errand starts the detour afresh, during the first or after it" {
  no_bun = saw(1, 3, :bakery, :stood_up(:ines, by: :mara))
  hour = each(3, 4, 5)
  posy = saw(1, hour, :inn, :gave(:you, :flowers, to: :ines))
  day = day_of(:ines, [no_bun, posy, Memory { ..no_bun, hour: hour + 1 }])
  expect day[hour + 1..=hour + 3] == [:bakery, :inn, :chapel]
}

test "only the missing thing itself makes up for its loss" {
  gift = each(Thing.all)
  day = day_of(:pip, [no_loaf, saw(1, 2, :bakery, :gave(:you, gift, to: :pip))])
  expect day[6] == if gift == :loaf { :yard } else { :beach }
}

test "a sleeper pays no heed to what befalls someone else" {
  person = each(residents)
  for other in Person.all.filter(it => it != person) {
    var events = Person.all.map(by => Event.stood_up(other, by))
    for thing in Thing.all {
      events.extend([:gave(:you, thing, to: other), :missed(other, thing), :took(other, thing)])
    }

    expect day_of(person, events.map(event => saw(1, 1, :inn, event)))
      == routine(person).map(step => step.place)
  }
}

// A sleeper's steps from 6 am to 10 pm, in a town where nobody that they look for ever turns up.
fn lonely_day(person: Person, first_surprise: Memory) -> List<Step> {
  var mind = Mind(person), steps = List<Step>()
  for hour in 0..=last_hour {
    step = next_step(mind, hour)
    steps.push(step)
    if step.reason is :detour(_) and step.task is :meet(other) | :hand(_, other) {
      mind.remember([saw(1, hour, step.place, :stood_up(person, by: other))])
    }

    if hour == first_surprise.hour { mind.remember([first_surprise]) }
  }

  steps
}

test "however often they're stood up on a detour, a sleeper takes each step once, and it ends" {
  person = each(residents)
  var causes = residents.map(by => Event.stood_up(person, by))
  for thing in Thing.all {
    causes.extend([:gave(:you, thing, to: person), :missed(person, thing)])
  }

  for cause in causes {
    for hour in 0..last_hour {
      steps = lonely_day(person, saw(1, hour, routine(person)[hour].place, cause))
      strays = steps.filter(step => step.reason is :detour(_))
      expect strays.all(step => strays.count(it => it == step) == 1)

      // Being stood up has just the detour that's written for it, and then the routine resumes.
      :stood_up(_, by) = cause else continue
      written = detour(person, :stood_up_by(by))
      for later in hour + 1..=last_hour {
        expect steps[later] == (written.get(later - hour - 1) else routine(person)[later])
      }
    }
  }
}

test "only a sleeper's own loss counts as missed, and only while they sleep" {
  var mind = Mind(:pip)
  mind.remember([no_loaf, saw(1, 3, :quay, :missed(:felix, :oil))])
  expect Thing.all.filter(thing => has_missed(mind, thing)) == [:loaf]
  mind.pass_midnight(true)
  expect not has_missed(mind, :loaf)
}
