// The game that's being played on this page, which is saved after every move.
import json { Json }
import storage
import ./rules/game { Game, Move, replay, until_morning }
import ./rules/notebook
import ./rules/recall { Recall }

data Save { moves: List<Move> = [] }
Save is Json

live save = storage.slot("who-else-remembers", Save {}, on.outside_change: load())

// Replaying every move would get slower by the day, so the game is kept beside them.
pub var moves = @save.value.moves
pub var game = replay(@moves)

// The page opened on a save that it couldn't read, and nothing has been played since.
pub var has_lost_the_save = @save.is_unreadable

pub live has_begun = not @moves.is_empty()
pub live town = @game.town
pub live your_mind = @town.mind(:you)
pub live your_recall = Recall { mind: @your_mind, day: @town.day, hour: @town.hour }
pub live pockets = @town.stage.things(:held(:you))

// What you've witnessed this hour.
pub live scene = notebook.events_at(@your_mind, @town.day, @town.hour)

pub fn play(move: Move) {
  if catch_up() or not @game.play(move) { return }
  @has_lost_the_save = false
  @moves.push(move)
  @save.set(Save { moves: @moves })
}

pub fn return_to_morning() {
  if not catch_up() { rewind_to(until_morning(@moves)) }
}

pub fn start_over() { rewind_to([]) }

fn rewind_to(moves: [Move]) {
  @save.set(Save { moves })
  restore(moves)
}

// A tab misses what others save while it's frozen. Returns true if it had, since a click that was
// meant for the old game mustn't be saved over the new one.
pub fn catch_up() -> Bool {
  shown = copy @moves
  @save.read_again()
  @moves != shown
}

fn load() { restore(@save.value.moves) }

fn restore(moves: [Move]) {
  @has_lost_the_save = false
  @moves = moves
  @game = replay(moves)
}
