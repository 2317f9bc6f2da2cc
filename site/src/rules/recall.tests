import ../helpers/memories { saw, wakened }

// Pip is thinking, on the fifth Tuesday.
fn lead_to_oil(hour: Hour, memories: [Memory]) -> Lead {
  mind = wakened(:pip, memories)
  Recall { mind, day: 5, hour }.lead_to_thing(:oil)
}

fn lead_to_mara(hour: Hour, memories: [Memory]) -> Lead {
  mind = wakened(:pip, memories)
  Recall { mind, day: 5, hour }.lead_to_person(:mara)
}

const oil_lands = saw(2, 2, :quay, :set_out(:ines, :oil))

fn pip_at(day: Int, hour: Hour, place: Place) -> Memory {
  saw(day, hour, place, :present(:pip, :own_choice))
}

test "with no memory of a thing there's no lead to it" {
  expect lead_to_oil(2, [saw(2, 2, :quay, :lay(:rod))]) == :cold
}

test "a thing is expected at the hour that it was seen, and guessed at for unseen hours" {
  expect lead_to_oil(2, [oil_lands]) == :now(oil_lands)
  expect lead_to_oil(1, [oil_lands]) == :now(oil_lands)
  expect lead_to_oil(1, [pip_at(2, 1, :quay), oil_lands]) == :later(oil_lands)
  expect lead_to_oil(5, [oil_lands, pip_at(2, 5, :quay)]) == :cold
}

test "a lead that has failed is dropped for the day, unless they only came too early" {
  expect lead_to_oil(3, [oil_lands, saw(5, 2, :quay, :missed(:pip, :oil))]) == :cold
  expect lead_to_oil(2, [oil_lands, saw(5, 1, :quay, :missed(:pip, :oil))]) == :now(oil_lands)
  expect lead_to_oil(2, [oil_lands, saw(4, 2, :quay, :missed(:pip, :oil))]) == :now(oil_lands)
}

test "a hiding place is good at any hour" {
  find = saw(1, 4, :beach, :uncovered(:felix, :oil))
  expect lead_to_oil(1, [pip_at(1, 1, :beach), find]) == :now(find)
}

test "a person is expected where they last were, until they're seen not to be" {
  baking = saw(1, 3, :bakery, :present(:mara, :own_choice))
  reading = saw(2, 3, :beach, :present(:mara, :own_choice))
  expect lead_to_mara(3, [reading, Memory { ..baking, is_hearsay: true }]) == :now(reading)
  expect lead_to_mara(1, [baking]) == :later(baking)
  expect lead_to_mara(3, [baking, pip_at(2, 3, :bakery)]) == :cold
}

test "where someone was seen beats where they meant to be that day, whichever was heard first" {
  plan = Memory { ..saw(1, 3, :bakery, :expected(:mara, revision: 1)), is_hearsay: true }
  sighting = saw(1, 3, :quay, :present(:mara, :own_choice))
  expect lead_to_mara(3, [plan, sighting]) == :now(sighting)
  expect lead_to_mara(3, [sighting, plan]) == :now(sighting)
}

test "a search goes round the whole town before it tries anywhere again" {
  var mind = wakened(:pip, [])
  var searched = Set<Place>()
  for attempt in 0..9 {
    (day, hour) = (1 + attempt / 4, attempt % 4)
    place = Recall { mind, day, hour }.least_searched_place(:tin)
    searched.add(place)
    mind.remember([saw(day, hour, place, :missed(:pip, :tin))])
  }

  expect searched.size == 9
}

test "who has a thing is only known for today, and until they put it down" {
  var mind = wakened(:you, [saw(2, 2, :quay, :carried(:ines, :oil))])
  expect Recall { mind, day: 2, hour: 3 }.holder(:oil) == :ines
  expect Recall { mind, day: 3, hour: 3 }.holder(:oil) is none
  mind.remember([oil_lands])
  expect Recall { mind, day: 2, hour: 3 }.holder(:oil) is none
}

test "nobody goes back for a thing that they saw taken today" {
  expect lead_to_oil(3, [oil_lands, saw(5, 2, :quay, :took(:you, :oil))]) == :cold
  expect lead_to_oil(2, [oil_lands, saw(2, 2, :quay, :took(:you, :oil))]) == :now(oil_lands)
}

test "Bram doesn't plan to swap with himself" {
  offer = saw(1, 1, :yard, :offered(:bram, :clapper, price: :loaf))
  (bram, pip) = (wakened(:bram, [offer]), wakened(:pip, [offer]))
  expect Recall { mind: bram, day: 2, hour: 1 }.swap_for(:clapper) is none
  expect Recall { mind: pip, day: 2, hour: 1 }.swap_for(:clapper) is some((:bram, :loaf))
}

test "of two leads to a thing, the one that they came by last is followed" {
  moved = saw(3, 2, :chapel, :lay(:oil))
  expect lead_to_oil(2, [oil_lands, moved]) == :now(moved)
  expect lead_to_oil(1, [oil_lands, moved]) == :now(moved)
  expect lead_to_oil(1, [pip_at(2, 1, :quay), oil_lands, pip_at(3, 1, :chapel), moved])
    == :later(moved)
}

// On other days, Pip has found the quay bare at 2 pm, and seen the oil at the chapel then.
const old_looks = [pip_at(2, 4, :quay), saw(3, 4, :chapel, :lay(:oil))]
const oil_lands_today = Memory { ..oil_lands, day: 5 }

test "a thing that was seen lying today is gone for at any hour, whatever other days say" {
  sight = each<Event>(:set_out(:ines, :oil), :lay(:oil), :uncovered(:ines, :oil))
  today = saw(5, 2, :quay, sight)
  too_early = saw(5, 1, :chapel, :missed(:pip, :oil))
  expect lead_to_oil(4, old_looks[..] + [too_early, today, pip_at(5, 3, :inn)]) == :now(today)
}

test "today's sight of a thing lapses once they've seen it taken or gone, but not by hearsay" {
  since = each(
    saw(5, 2, :quay, :took(:you, :oil)),
    saw(5, 3, :inn, :carried(:felix, :oil)),
    pip_at(5, 3, :quay),
  )
  expect lead_to_oil(4, old_looks[..] + [oil_lands_today, since]) != :now(oil_lands_today)

  rumor = Memory { ..saw(5, 3, :quay, :carried(:felix, :oil)), is_hearsay: true }
  expect lead_to_oil(4, old_looks[..] + [oil_lands_today, rumor]) == :now(oil_lands_today)
}
