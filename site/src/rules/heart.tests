import ../helpers/memories { saw, wakened }

test "a perfect day turns someone toward the loop, but only once they've slept on it" {
  mind = wakened(:tobias, [saw(2, 7, :lighthouse, :enjoyed(:tobias, :spyglass))])
  expect stance(mind, 2) == :restless
  expect stance(mind, 3) == :prefers_the_loop
}

test "someone else's perfect day changes nothing" {
  expect stance(wakened(:pip, [saw(1, 7, :inn, :enjoyed(:felix, :fiddle))]), 3) == :restless
}

test "the right gift wins someone back" {
  sunset = saw(2, 7, :lighthouse, :enjoyed(:tobias, :spyglass))
  expect stance(wakened(:tobias, [sunset, saw(3, 2, :inn, :gave(:you, :letter, :tobias))]), 3)
    == :ready
  expect stance(wakened(:tobias, [sunset, saw(3, 2, :inn, :gave(:you, :letter, :pip))]), 3)
    == :prefers_the_loop
  expect stance(wakened(:tobias, [sunset, saw(3, 2, :inn, :gave(:you, :tin, :tobias))]), 3)
    == :prefers_the_loop
}

test "the letter, the cake and the tin count if they're given or taken, but not if only seen" {
  (person, thing) = each<(Person, Thing)>((:tobias, :letter), (:pip, :cake), (:bram, :tin))
  had = each<Event>(:gave(:felix, thing, to: person), :took(person, thing))
  expect is_ready(wakened(person, [saw(1, 2, :inn, had)]))

  seen: List<Event> = [
    :lay(thing),
    :uncovered(person, thing),
    :took(:felix, thing),
    :carried(:felix, thing),
    :took(person, :kite),
  ]
  told = Memory { ..saw(1, 2, :inn, :carried(person, thing)), is_hearsay: true }
  expect not is_ready(wakened(person, seen.map(event => saw(2, 2, :inn, event)) + [told]))
}

test "Mara's flowers have to come from Ines" {
  expect not is_ready(wakened(:mara, [saw(1, 3, :bakery, :gave(:you, :flowers, :mara))]))
  expect not is_ready(wakened(:mara, [saw(1, 3, :chapel, :took(:mara, :flowers))]))
  expect is_ready(wakened(each<Person>(:mara, :ines), [
    saw(1, 3, :bakery, :gave(:ines, :flowers, :mara)),
  ]))
}

test "Felix needs you in the audience" {
  concert = saw(2, 7, :inn, :enjoyed(:felix, :fiddle))
  expect not is_ready(wakened(:felix, [saw(2, 0, :inn, :present(:you, :own_choice)), concert]))
  expect not is_ready(wakened(:felix, [saw(1, 7, :inn, :present(:you, :own_choice)), concert]))
  expect is_ready(wakened(:felix, [saw(2, 7, :inn, :present(:you, :own_choice)), concert]))
}

test "Agnes needs three good afternoons" {
  afternoons = [2, 3, 4].map(day => saw(day, 5, :beach, :enjoyed(:agnes, :ball)))
  expect stance(wakened(:agnes, afternoons[..2]), 4) == :prefers_the_loop
  expect stance(wakened(:agnes, afternoons), 4) == :ready
}

test accepts {
  :bram, :asleep, :loaf            => true
  :bram, :prefers_the_loop, :loaf  => false
  :bram, :prefers_the_loop, :tin   => true
  :bram, :prefers_the_loop, :rod   => true
  :bram, :asleep, :kite            => false
  :bram, :restless, :kite          => true
  :tobias, :asleep, :oil           => true
  :tobias, :prefers_the_loop, :oil => false
}
