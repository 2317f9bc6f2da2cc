// Whether helpers do as they've promised, checked in games where you keep changing their errands
// and passing things back and forth.
import random
import ../helpers/games { finish_day, play_all }
import ../helpers/memories { wakened }
import ./cast { Person, Thing, last_hour, residents }
import ./game { Game, Move }
import ./step { Favor, Task }

// Wakes four residents, and then trails one of them for each of four Tuesdays. `check` is shown the
// game before and after each move.
fn play_bossily(seed: u8, check: fn(Game, Move, Game)) {
  var game = Game(), rng = random.new(seed), wakened = copy residents
  rng.shuffle(edit wakened)
  wakened.truncate(4)
  for person in wakened { finish_day(edit game, person) }

  for quarry in wakened {
    recipient = residents[rng.below(residents.size)]
    while game.town.hour < last_hour {
      moves = bossing(game, recipient)
      move = if moves.is_empty() or rng.below(5) == 0 {
        trail(game, quarry)
      } else {
        moves[rng.below(moves.size)]
      }

      before = copy game
      play_all(edit game, [move])
      check(before, move, game)
    }

    finish_day(edit game, none)
  }
}

fn bossing(game: Game, recipient: Person) -> List<Move> {
  var moves = Thing.all.map(thing => Move.pick_up(thing))
  for person in residents {
    moves.extend([:talk(person), :ask_favor(person, :keep(:bell))])
    for thing in Thing.all {
      moves.extend([:give(thing, person), :ask_for(thing, person)])
      if game.town.stage.holds(person, thing) {
        moves.push(:ask_favor(person, :bring(thing, to: recipient)))
      }
    }
  }

  moves.filter(move => game.allows(move))
}

fn trail(game: Game, quarry: Person) -> Move {
  var later = copy game
  play_all(edit later, [:go(:inn)])
  :go(later.town.stage.place(quarry))
}

// What a favor leaves a helper to hand over, if they have it on them.
fn handover(game: Game, helper: Person, favor: Favor) -> Task? {
  (stage, memories) = (game.town.stage, game.town.mind(helper).memories)
  knows_the_price = helper != :bram and memories.any(memory => memory.event is :offered(..))
  (thing, to) = match favor {
    :bring(thing, to) => (thing, to)
    :keep(:bell) if knows_the_price and not stage.holds(helper, :clapper) => (:loaf, :bram)
    else => return none
  }

  if stage.holds(helper, thing) { :hand(thing, to) } else { none }
}

// The model has each helper's promise, and the handovers that have been answered since they made
// it.
data Errand { day: Int, favor: Favor, answered: List<Task> = [] }

test "a helper tries a promised handover until it's taken or refused, and then stops" (seed: u8) {
  var errands = Map<Person, Errand>()
  play_bossily(seed, (before, move, after) => {
    if move is :ask_favor(helper, favor) { errands[helper] = Errand { day: after.town.day, favor } }
    errands.retain((_, errand) => errand.day == after.town.day)
    for helper, edit errand in errands {
      step = after.town.stage.step(helper)
      if move is :go(_) and handover(before, helper, errand.favor) is some(task) {
        is_own_business =
          before.town.stance(helper) == :restless and step.reason is :wish | :perfect_day(_)
        if not is_own_business and step.reason is not :station(_) {
          expect (step.task == task and step.reason == :favor) == not errand.answered.has(task)
        }
      }

      for memory in after.town.mind(helper).memories[before.town.mind(helper).memories.size..] {
        if memory.event is :gave(giver, thing, to) | :declined(to, thing, giver)
            and giver == helper {
          errand.answered.push(:hand(thing, to))
        }
      }
    }
  })
}
