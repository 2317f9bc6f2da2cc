// The game that's being played on this page.
import ./rules/game { Game, Move, replay, until_morning }
import ./rules/notebook
import ./rules/recall { Recall }

pub var game = Game()
var moves: List<Move> = []

pub live town = @game.town
pub live your_mind = @town.mind(:you)
pub live your_recall = Recall { mind: @your_mind, day: @town.day, hour: @town.hour }
pub live pockets = @town.stage.things(:held(:you))

// What you've witnessed this hour.
pub live scene = notebook.events_at(@your_mind, @town.day, @town.hour)

pub fn play(move: Move) {
  if @game.play(move) { @moves.push(move) }
}

pub fn return_to_morning() {
  @moves = until_morning(@moves)
  @game = replay(@moves)
}
