// What a greeting says of two talks in a row, in terms of your timetable. Only claims use this.
import ../cast { Hour, Person, Place, last_hour }
import ../greeting { compare_plans, greeting }
import ../mind { Mind, keeps }
import ../notebook { expected_place }
import ../sleeper { next_step }
import ../town { Town }
import ./witnesses { took_in_one_talk }

fn after_a_talk(town: Town, person: Person) -> Town {
  proved require town.is_with_you(person)

  var later = copy town
  later.talk_to(person)
  later
}

spec fn timetable(town: Town, person: Person, hour: Hour) -> Place? {
  expected_place(town.mind(:you), person, hour)
}

// They still remember all that they did, and have had no talk with you since.
spec fn has_not_talked_since(before: Mind, after: Mind) -> Bool {
  keeps(before, after) and every it in after.memories[before.memories.size..] {
    not (it.event is :talked(who, _) and who == after.person)
  }
}

// You talk with a sleeper in `first`, and next in `second`, whatever has happened in between.
// Their greeting says just how the second talk leaves your timetable different from the first.
pub proof fn a_sleeper_owns_up(first: Town, second: Town, person: Person) {
  require first.is_with_you(person) and not first.is_awake(person)
  require second.is_with_you(person) and not second.is_awake(person) and first.hour <= second.hour

  (told, retold) = (after_a_talk(first, person), after_a_talk(second, person))

  require has_not_talked_since(told.mind(person), second.mind(person))

  claim match greeting(retold.mind(person)) {
    none => second.hour == last_hour
    some(:no_change) => second.hour < last_hour and every hour in second.hour + 1..=last_hour {
      timetable(retold, person, hour) == timetable(told, person, hour)
    }
    some(:change_of_plan(place, hour)) => hour > second.hour
      and timetable(retold, person, hour) == place
      and timetable(told, person, hour) != place
      and every earlier in second.hour + 1..hour {
        timetable(retold, person, earlier) == timetable(told, person, earlier)
      }
    some(:last_talked(..)) => false
  }

  (before, again) = (first.mind(person), second.mind(person))
  sleeper.a_talk_changes_no_plan(before, told.mind(person), first.hour)
  sleeper.a_talk_changes_no_plan(again, retold.mind(person), second.hour)
  the_right_talks_are_compared(
    before,
    told.mind(person),
    again,
    retold.mind(person),
    first.hour,
    second.hour,
  )
  prove every hour in second.hour + 1..=last_hour {
    timetable(told, person, hour) == next_step(before, hour).place
      and timetable(retold, person, hour) == next_step(again, hour).place
  }
}

proof fn the_right_talks_are_compared(
  before: Mind,
  told: Mind,
  again: Mind,
  retold: Mind,
  then: Hour,
  now: Hour,
) {
  require every mind in [before, told, again, retold] {
    mind.person == before.person and not mind.is_awake
  }

  require keeps(before, told) and took_in_one_talk(before, told, then)
  require has_not_talked_since(told, again)
  require keeps(again, retold) and took_in_one_talk(again, retold, now)
  claim greeting(retold) == compare_plans(before, again, now)
}
