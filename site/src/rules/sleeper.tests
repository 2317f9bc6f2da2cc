import ./cast { Place, Thing, residents }
import ./memory { Event }
import ./mind { saw }
import ./routines { routine }

// Where a sleeper is from 6 am to 10 pm, having these memories.
fn day_of(person: Person, memories: [Memory]) -> List<Place> {
  var mind = Mind(person)
  mind.remember(memories)
  List.filled_by(last_hour + 1, hour => next_step(mind, hour).place)
}

const no_loaf = saw(1, 2, :bakery, :missed(:pip, :loaf))

test "a detour starts in the hour after the surprise, and the routine resumes when it's over" {
  expect day_of(:pip, [no_loaf])
    == [:inn, :quay, :bakery, :bakery, :inn, :beach, :beach, :inn, :inn]
}

test "a later surprise cuts in on a detour, which then carries on" {
  cake = saw(1, 4, :inn, :gave(:you, :cake, to: :pip))
  expect day_of(:pip, [no_loaf, cake])[3..=6] == [:bakery, :inn, :inn, :beach]
}

test "only the missing thing itself makes up for its loss" {
  gift = each(Thing.all)
  day = day_of(:pip, [no_loaf, saw(1, 2, :bakery, :gave(:you, gift, to: :pip))])
  expect day[6] == if gift == :loaf { :yard } else { :beach }
}

test "a sleeper pays no heed to what befalls someone else" {
  person = each(residents)
  for other in Person.all.filter(it => it != person) {
    var events = Person.all.map(by => Event.stood_up(other, by))
    for thing in Thing.all {
      events.extend([:gave(:you, thing, to: other), :missed(other, thing), :took(other, thing)])
    }

    expect day_of(person, events.map(event => saw(1, 1, :inn, event)))
      == routine(person).map(step => step.place)
  }
}
