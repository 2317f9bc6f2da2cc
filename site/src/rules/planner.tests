import ../helpers/memories { saw, wakened }
import ./cast { Hour, Place }
import ./memory { Event, Memory }
import ./step { Favor }

// What someone does on the fifth Tuesday, having these memories.
fn plan(person: Person, hour: Hour, memories: [Memory]) -> (Place, Task, Reason) {
  mind = wakened(person, memories)
  step = next_step(Recall { mind, day: 5, hour })
  (step.place, step.task, step.reason)
}

fn promised(person: Person, favor: Favor) -> Memory { saw(5, 0, :inn, :promised(person, favor)) }

const oil_lands = saw(2, 2, :quay, :set_out(:ines, :oil))
const kite_at_mill = saw(3, 2, :mill, :lay(:kite))
const kite_flown = saw(3, 4, :lighthouse, :enjoyed(:pip, :kite))

test "the willing come to breakfast, and those who prefer the loop stay at home" {
  expect plan(:bram, 0, []) == (:inn, :idle, :breakfast)
  expect plan(:bram, 0, [saw(4, 5, :mill, :enjoyed(:bram, :rod))]) == (:yard, :idle, :sleeping_in)
}

test "a helper goes where they remember the thing, even if that's wrong" {
  lamp = promised(:pip, :keep(:lamp))
  expect plan(:pip, 2, [oil_lands, lamp]) == (:quay, :fetch(:oil), :favor)
  expect plan(:pip, 2, [saw(2, 2, :chapel, :lay(:oil)), lamp]) == (:chapel, :fetch(:oil), :favor)
  expect plan(:pip, 8, [lamp]) == (:lighthouse, :fetch(:oil), :station(:lamp))
}

test "yesterday's promise, and someone else's, bind nobody" {
  expect plan(:pip, 8, [saw(4, 0, :inn, :promised(:pip, :keep(:lamp)))]).2 == :exploring
  expect plan(:pip, 8, [promised(:bram, :keep(:lamp))]).2 == :exploring
}

test "a wish comes before a promise, until they're ready for Wednesday" {
  memories = [oil_lands, kite_at_mill, promised(:pip, :keep(:lamp))]
  expect plan(:pip, 2, memories) == (:mill, :fetch(:kite), :wish)
  cake = saw(4, 6, :yard, :gave(:you, :cake, to: :pip))
  expect plan(:pip, 2, memories + [cake]) == (:quay, :fetch(:oil), :favor)
}

test "a wish still comes before a promised thing that they've seen lying today" {
  memories = [promised(:pip, :keep(:lamp)), Memory { ..oil_lands, day: 5 }]
  expect plan(:pip, 3, memories) == (:quay, :fetch(:oil), :favor)
  expect plan(:pip, 3, [kite_at_mill] + memories[..]) == (:mill, :fetch(:kite), :wish)
}

test "a helper who knows Bram's price fetches a loaf, and takes it to him" {
  known = [
    saw(1, 1, :bakery, :set_out(:mara, :loaf)),
    saw(1, 2, :yard, :present(:bram, :own_choice)),
    saw(1, 2, :yard, :offered(:bram, :clapper, price: :loaf)),
    promised(:pip, :keep(:bell)),
  ]
  expect plan(:pip, 1, known) == (:bakery, :fetch(:loaf), :favor)
  with_loaf = known[..] + [saw(5, 1, :bakery, :took(:pip, :loaf))]
  expect plan(:pip, 2, with_loaf) == (:yard, :hand(:loaf, to: :bram), :favor)
}

test "someone who prefers the loop hoards what would end it, if they know where it is" {
  with_kite = [kite_flown, saw(5, 1, :mill, :took(:pip, :kite))]
  expect plan(:pip, 2, with_kite).2 == :exploring
  expect plan(:pip, 2, [oil_lands] + with_kite) == (:quay, :fetch(:oil), :hoarding)
}

test "the restless pocket one new thing a day" {
  novel = saw(1, 6, :inn, :lay(:novel))
  expect plan(:pip, 6, [novel]) == (:inn, :fetch(:novel), :mischief)
  expect plan(:pip, 6, [novel, saw(5, 5, :quay, :present(:pip, :mischief))]).2 == :exploring
  expect plan(:pip, 6, [novel, saw(2, 6, :inn, :took(:pip, :novel))]).2 == :exploring
}

test "asked to, someone goes through their old day" {
  (place, task, _) = plan(:mara, 5, [promised(:mara, :usual_day)])
  expect place == :bakery and task == :make(:cake)
}

test "a delivery is over once the thing has been handed over, or turned down" {
  errand = [
    kite_at_mill,
    promised(:ines, :bring(:kite, to: :bram)),
    saw(5, 2, :mill, :took(:ines, :kite)),
  ]
  expect plan(:ines, 4, errand).1 == :hand(:kite, to: :bram)
  answer = each<Event>(:gave(:ines, :kite, to: :bram), :declined(:bram, :kite, from: :ines))
  expect plan(:ines, 4, errand[..] + [saw(5, 3, :yard, answer)]).2 != :favor
}

test "mischief leaves alone what the three jobs need" {
  thing = each<Thing>(:oil, :clapper, :crank, :loaf)
  expect plan(:pip, 6, [saw(1, 6, :inn, :lay(thing))]).2
    == if thing == :loaf { :mischief } else { :exploring }
}

test "a helper gives up on a swap for the day, once Bram has turned it down" {
  errand = [
    saw(1, 2, :yard, :offered(:bram, :clapper, price: :loaf)),
    promised(:pip, :keep(:bell)),
    saw(5, 1, :bakery, :took(:pip, :loaf)),
  ]
  expect plan(:pip, 5, errand).1 == :hand(:loaf, to: :bram)
  expect plan(:pip, 5, errand[..] + [saw(5, 2, :yard, :declined(:bram, :loaf, from: :pip))]).2
    != :favor
}

test "a helper with no lead searches for what they promised" {
  favor = each<Favor>(:keep(:gate), :bring(:crank, to: :bram))
  (_, task, reason) = plan(:pip, 3, [promised(:pip, favor)])
  expect task == :fetch(:crank) and reason == :favor
}
