import ../helpers/games { finish_day, play_all }
import ../helpers/players { play_nosily }
import ./cast { residents }
import ./game { Game, replay }
import ./notebook

test "a plan that changed, and changed back before you asked, is no change" {
  var game = replay([:talk(:felix), :go(:quay), :go(:quay), :pick_up(:oil), :go(:quay)])
  play_all(edit game, [:give(:oil, to: :felix), :talk(:felix)])
  expect greeting(game.town.mind(:felix)) == :no_change
}

test "a talk that they've slept on, or only overheard, doesn't count" {
  var game = replay([:talk(:pip), :talk(:pip), :talk(:felix)])
  expect greeting(game.town.mind(:felix)) is none
  finish_day(edit game, none)
  play_all(edit game, [:talk(:felix)])
  expect greeting(game.town.mind(:felix)) is none
  finish_day(edit game, :pip)
  play_all(edit game, [:talk(:pip)])
  expect greeting(game.town.mind(:pip)) is none
}

// The model copies out a person's row of your timetable after each talk, and never reads their
// mind.
data Talk { day: Int, hour: Hour, row: List<Place?>, greeting: Greeting? }

fn talk_after(last: Talk?, game: Game, person: Person) -> Talk {
  town = game.town
  row = List.filled_by(last_hour + 1, it => notebook.expected_place(town.mind(:you), person, it))
  var talk = Talk { day: town.day, hour: town.hour, row, greeting: none }
  before = last else return talk
  if town.is_awake(person) {
    talk.greeting = :last_talked(before.day, before.hour)
    return talk
  }

  if town.hour < last_hour { talk.greeting = :no_change }
  for hour in reverse town.hour + 1..=last_hour {
    place = row[hour] else panic("they've just told you")
    if before.row[hour] != place { talk.greeting = :change_of_plan(place, hour) }
  }

  talk
}

test "a greeting agrees with your own record of each talk, until the next" (seed: u8) {
  set_time_limit(120s)
  var talks = Map<Person, Talk>()
  play_nosily(seed, (game, move) => {
    if move is :begin_again(_) { talks.retain((person, _) => game.town.is_awake(person)) }
    if move is :talk(person) { talks[person] = talk_after(talks.get(person), game, person) }
    for person in residents {
      expect greeting(game.town.mind(person)) == talks.get(person)?.greeting
    }
  })
}
