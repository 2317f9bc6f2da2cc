// The game that's being played on this page.
import ./rules/game { Game, Move }
import ./rules/notebook
import ./rules/recall { Recall }

pub var game = Game()

pub live town = @game.town
pub live your_mind = @town.mind(:you)
pub live your_recall = Recall { mind: @your_mind, day: @town.day, hour: @town.hour }
pub live pockets = @town.stage.things(:held(:you))

// What you've witnessed this hour.
pub live scene = notebook.events_at(@your_mind, @town.day, @town.hour)

pub fn play(move: Move) { _ = @game.play(move) }
