// The game that's being played on this page.
import ./rules/game { Game, Move }

pub var game = Game()

pub live town = @game.town
pub live your_mind = @town.mind(:you)

pub fn play(move: Move) { _ = @game.play(move) }
