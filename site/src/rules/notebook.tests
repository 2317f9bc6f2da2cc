import ../helpers/memories { saw, wakened }

fn told(memory: Memory) -> Memory { Memory { ..memory, is_hearsay: true } }

test "the timetable shows the latest day, whenever you heard of it, and crosses out what changed" {
  old_news = told(saw(1, 3, :bakery, :present(:mara, :own_choice)))
  fresh = saw(2, 3, :beach, :present(:mara, :own_choice))
  mind = wakened(:you, [fresh, old_news, saw(3, 4, :inn, :present(:mara, :own_choice))])
  expect entry(mind, :mara, 3) == Entry { latest: fresh, crossed_out: :bakery }
  expect entry(mind, :mara, 2) is none and entry(mind, :ines, 3) is none
  expect expected_at(mind, 4) == [(:mara, :inn)]
}

test "where someone was beats where they meant to be" {
  sighting = told(saw(1, 4, :yard, :present(:felix, :own_choice)))
  plan = told(saw(1, 4, :lighthouse, :expected(:felix, revision: 2)))
  expect entry(wakened(:you, [sighting, plan]), :felix, 4)?.latest == sighting
}

test "you know of the rhyme's three things, what you've seen, and what people have confided" {
  expect known_things(wakened(:you, [])) == [:oil, :clapper, :crank]
  mind = wakened(:you, [saw(1, 0, :inn, :lay(:novel)), saw(1, 1, :yard, :talked(:bram, :asleep))])
  expect known_things(mind) == [:oil, :clapper, :crank, :tin, :novel, :rod]
}

test "a hiding place is a better clue than a sighting, and an early sighting than a late one" {
  (early, late) = (saw(1, 5, :beach, :lay(:crank)), saw(2, 7, :beach, :lay(:crank)))
  expect best_clue(wakened(:you, [early, late]), :crank) == early
  find = saw(3, 6, :beach, :uncovered(:pip, :crank))
  expect best_clue(wakened(:you, [early, late, find]), :crank) == find
}

test "a clue is to its own thing, and to no other" {
  event = each<Event>(
    :uncovered(:pip, :tin),
    :offered(:bram, :tin, price: :loaf),
    :set_out(:pip, :tin),
    :lay(:tin),
    :carried(:pip, :tin),
  )
  mind = wakened(:you, [saw(1, 2, :mill, event)])
  expect Thing.all.filter(thing => best_clue(mind, thing) is not none) == [:tin]
}

const baking = saw(2, 3, :bakery, :present(:mara, :own_choice))
const empty_bakery = saw(4, 3, :bakery, :present(:you, :own_choice))

test "only your own look, at that place and hour and since the news, finds a place empty" {
  expect entry(wakened(:you, [baking, empty_bakery]), :mara, 3)?.seen_empty_on == 4
  look = each(
    told(saw(4, 3, :bakery, :present(:pip, :own_choice))),
    Memory { ..empty_bakery, hour: 4 },
    Memory { ..empty_bakery, place: :inn },
    Memory { ..empty_bakery, day: 1 },
    Memory { ..empty_bakery, day: 2 },
  )
  expect expected_place(wakened(:you, [baking, look]), :mara, 3) == :bakery
}

fn expected_once_told(day: Int, place: Place) -> Place? {
  news = told(saw(day, 3, place, :present(:mara, :own_choice)))
  expected_place(wakened(:you, [baking, empty_bakery, news]), :mara, 3)
}

// Once you've found a place empty, only newer news fills the cell.
test expected_once_told {
  1, :beach  => none
  3, :bakery => none
  3, :beach  => :beach
  4, :beach  => :beach
  5, :bakery => :bakery
}
