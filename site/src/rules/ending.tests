import ../helpers/games { finish_day, play_all, stay_until }
import ./game { Game }

test "someone who slept on a perfect day prefers the loop, unless they're given a reason to go" {
  var game = Game()
  play_all(edit game, [:go(:post), :pick_up(:spyglass), :give(:spyglass, to: :tobias)])
  stay_until(edit game, 6)
  expect fate(game.town, :tobias) == :unaware
  finish_day(edit game, :tobias)
  expect fate(game.town, :tobias) == :prefers_the_loop and ready_count(game.town) == 0

  play_all(edit game, [:go(:post), :pick_up(:letter), :give(:letter, to: :tobias)])
  expect fate(game.town, :tobias) == :ready_awake and ready_count(game.town) == 1
}
