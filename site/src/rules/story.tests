import ../helpers/games { at_the_inn, finish_day, hear, idle_and_wake, play_all, played }
import ./cast { Place, last_hour, residents }
import ./game { Game }
import ./memory { Event }

fn whereabouts(story: Story, day: Int) -> List<Place> {
  story.memories
    .filter(it => it.day == day and it.event is :present(who, _) and who == story.teller)
    .map(it => it.place)
}

fn can_find_the_crank(game: Game, person: Person) -> Bool {
  game.town.mind(person).memories.any(it => it.event is :uncovered(_, :crank))
}

test "only someone who's with you by day, and remembers, has a story" {
  var game = played(idle_and_wake([:ines]))
  expect Person.all.filter(person => game.allows(:hear_story(person))) == [:ines]
  play_all(edit game, [:go(:lighthouse)])
  expect not game.allows(:hear_story(:ines))
  play_all(edit game, at_the_inn(last_hour - 1) + [:await_midnight])
  expect not game.allows(:hear_story(:ines))
}

test "a story runs from the Tuesday that they kept up to now, and stays as it was told" {
  var game = Game()
  finish_day(edit game, none)
  finish_day(edit game, :ines)
  first = hear(edit game, :ines)
  expect whereabouts(first, 1).is_empty() and whereabouts(first, 3) == [:inn]
  expect whereabouts(first, 2) == [:quay, :quay, :quay, :bakery, :yard, :quay, :chapel, :inn, :quay]

  play_all(edit game, [:ask_favor(:ines, :keep(:bell)), :talk(:ines)])
  expect game.stories.get(:ines) == first
  second = hear(edit game, :ines)
  added: List<Event> = [:promised(:ines, :keep(:bell)), :talked(:ines, :restless)]
  expect second.memories.map(it => it.event) == first.memories.map(it => it.event) + added
}

test "you learn what they saw, and pass it on only when you compare notes" {
  var game = played(idle_and_wake([:pip]))
  finish_day(edit game, :ines)
  before = copy game
  _ = hear(edit game, :pip)
  expect residents.all(person => game.town.mind(person) == before.town.mind(person))
  expect Story(game.town.mind(:you), 3, 0) == Story(before.town.mind(:you), 3, 0)

  expect not can_find_the_crank(before, :you) and can_find_the_crank(game, :you)
  expect not can_find_the_crank(game, :ines)
  play_all(edit game, [:talk(:ines)])
  expect can_find_the_crank(game, :ines)
}

test "a story has nothing that its teller was only told" {
  var game = Game()
  play_all(edit game, [:talk(:felix), :go(:inn), :go(:inn), :go(:inn), :go(:beach)])
  finish_day(edit game, :ines)
  play_all(edit game, [:talk(:ines)])
  expect can_find_the_crank(game, :ines)
  story = hear(edit game, :ines)
  expect not story.news().any(it => it.event is :uncovered(_, :crank) | :expected(..))
  expect whereabouts(story, 1)[4] == :yard
}

test "someone who prefers the loop stops at their first perfect day, however many came after" {
  var game = played(idle_and_wake([:mara]))
  for _ in 0..4 { finish_day(edit game, none) }
  expect heart.wishes_granted(game.town.mind(:mara)).map(it => it.day) == [2, 3, 4, 5]
  play_all(edit game, [:go(:inn)])
  story = hear(edit game, :mara)
  expect whereabouts(story, 2).size == last_hour + 1 and story.memories.all(it => it.day <= 2)
  expect game.town.mind(:you).memories.all(it => not it.is_hearsay or it.day <= 2)
}

test "someone who's ready gives no warning, even on a perfect day" {
  var game = played(idle_and_wake([:felix]))
  while heart.wishes_granted(game.town.mind(:felix)).is_empty() {
    expect remark(game.town.mind(:felix), game.town.day) is none
    if game.town.hour == last_hour {
      finish_day(edit game, none)
    } else {
      play_all(edit game, [:go(:inn)])
    }
  }

  expect game.town.stance(:felix) == :ready
  expect remark(game.town.mind(:felix), game.town.day) is none
}
