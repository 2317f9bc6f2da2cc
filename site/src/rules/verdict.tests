import ../helpers/games { finish_day, hear, idle_and_wake, play_all, played, stay_until }
import ../helpers/memories { saw }
import ./memory { Event }

const to_bram = Event.promised(:ines, :bring(:oil, to: :bram))
const for_the_lamp = Event.promised(:ines, :keep(:lamp))
const with_ines = Event.carried(:ines, :oil)
const delivered = Event.gave(:ines, :oil, to: :bram)
const turned_down = Event.declined(:bram, :oil, from: :ines)
const at_her_station = Event.present(:ines, :station(:lamp))

// Ines sees one event an hour, on the quay.
fn on_seeing(events: [Event]) -> Verdict? {
  verdict(:ines, List.filled_by(events.size, hour => saw(2, hour, :quay, events[hour])))
}

fn last_with(holder: Person?, hour: Hour) -> Verdict {
  :broken(:last_saw(:oil, holder, :quay, hour), [])
}

test "only a job or a delivery of their own is judged, and only if it's their last promise" {
  expect on_seeing([]) is none
  expect on_seeing([:promised(:pip, :keep(:lamp))]) is none
  expect on_seeing([for_the_lamp, :promised(:ines, :usual_day)]) is none
  expect on_seeing([to_bram, delivered, :promised(:pip, :usual_day)]) == :kept
  expect on_seeing([to_bram, delivered, for_the_lamp]) == last_with(:bram, 1)
}

test "a delivery is judged by their own offers since the promise" {
  expect on_seeing([to_bram, turned_down, delivered]) == :kept
  expect on_seeing([with_ines, to_bram, turned_down]) == :broken(:refused(:bram), [])
  expect on_seeing([with_ines, turned_down, to_bram]) == :broken(:never_found(:bram), [])
  expect on_seeing([to_bram, delivered, to_bram]) == last_with(:bram, 1)
  expect on_seeing([to_bram, :gave(:you, :oil, to: :bram)]) == last_with(:bram, 1)
  expect on_seeing([to_bram, :gave(:ines, :oil, to: :you)]) == last_with(:you, 1)
  expect on_seeing([to_bram, :carried(:you, :oil), :declined(:bram, :oil, from: :you)])
    == last_with(:you, 1)
}

test "a job takes having the thing at the very end" {
  (lent, returned) = (Event.gave(:ines, :oil, to: :you), Event.gave(:you, :oil, to: :ines))
  night =
    [for_the_lamp, at_her_station, with_ines, lent, returned].map(it => saw(2, 8, :lighthouse, it))
  expect verdict(:ines, night[..4]) == :broken(:last_saw(:oil, :you, :lighthouse, 8), [])
  expect verdict(:ines, night) == :kept
}

test "a thing was last seen lying if it was set out, and to find it missing isn't to see it" {
  sight = each<Event>(:lay(:oil), :set_out(:ines, :oil), :uncovered(:pip, :oil))
  expect on_seeing([with_ines, sight, for_the_lamp, :missed(:ines, :oil)]) == last_with(none, 1)
  expect on_seeing([for_the_lamp, :missed(:ines, :oil)]) == :broken(:never_saw(:oil), [])
}

test "the hours on a wish are their own, and come after the promise" {
  events: List<Event> = [
    :present(:ines, :wish),
    for_the_lamp,
    :present(:pip, :wish),
    :present(:ines, :mischief),
    :present(:ines, :wish),
    :present(:ines, :perfect_day("dozes.")),
  ]
  expect on_seeing(events) == :broken(:never_saw(:oil), [4, 5])
}

test "a day has a verdict only in a story that was told after it ended" {
  var game = played(idle_and_wake([:ines]))
  play_all(edit game, [:ask_favor(:ines, :keep(:lamp))])
  stay_until(edit game, 7)
  play_all(edit game, [:go(:lighthouse)])
  expect hear(edit game, :ines).verdict(2) is none
  finish_day(edit game, none)
  expect game.stories.get(:ines)?.verdict(2) is none

  story = hear(edit game, :ines)
  expect [1, 2, 3].map(day => story.verdict(day)) == [none, :kept, none]
}
