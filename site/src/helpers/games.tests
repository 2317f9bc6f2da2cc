// Ways to play the rules with no page, and the moves that lead to well-known moments.
import ../rules/cast { Hour, Person, Place, last_hour }
import ../rules/game { Game, Move }
import ../rules/story { Story }

// Makes each move, and fails the test if one isn't allowed.
pub fn play_all(edit game: Game, moves: [Move]) {
  for move in moves { expect game.play(move) }
}

// A new game, after these moves.
pub fn played(moves: [Move]) -> Game {
  var game = Game()
  play_all(edit game, moves)
  game
}

pub fn stay_until(edit game: Game, hour: Hour) {
  while game.town.hour < hour { play_all(edit game, [:go(game.town.here())]) }
}

pub fn finish_day(edit game: Game, waking: Person?) {
  stay_until(edit game, last_hour)
  play_all(edit game, [:await_midnight, :begin_again(waking)])
}

pub fn hear(edit game: Game, person: Person) -> Story {
  play_all(edit game, [:hear_story(person)])
  game.stories.get(person) else panic("they've just told it")
}

pub fn walk(places: [Place]) -> List<Move> { places.map(place => Move.go(place)) }
pub fn at_the_inn(hours: Int) -> List<Move> { List.filled(hours, Move.go(:inn)) }

pub const idle_day = at_the_inn(last_hour) + [:await_midnight]
pub const idle_and_wake_nobody = idle_day + [:begin_again(none)]

// You idle through a Tuesday for each of these people, and wake them at its end.
pub fn idle_and_wake(people: [Person]) -> List<Move> {
  people.flat_map(person => idle_day + [:begin_again(person)])
}

// The moments on the way to the quickest ending. Ines has the oil and Pip knows where the crank is,
// which leaves you the bell.
pub const breakfast_with_ines = idle_and_wake([:ines])
pub const second_midnight = breakfast_with_ines + idle_day
pub const third_morning = second_midnight + [:begin_again(:pip)]

pub const at_the_yard_with_the_loaf = third_morning
  + [:ask_favor(:pip, :keep(:gate)), :ask_favor(:ines, :keep(:lamp))]
  + [:go(:bakery), :pick_up(:loaf), :go(:yard)]

pub const third_day_at_four = at_the_yard_with_the_loaf + [:give(:loaf, to: :bram)] + at_the_inn(3)
pub const third_day_at_eight = third_day_at_four + at_the_inn(2)
pub const ring_the_bell: List<Move> = [:go(:chapel), :await_midnight]
pub const quickest_ending = third_day_at_eight + ring_the_bell
