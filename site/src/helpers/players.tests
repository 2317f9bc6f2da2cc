// Players who move at random, each with leanings of their own.
import random
import ../rules/cast { Person, Place, Station, Thing, last_hour, residents }
import ../rules/game { Game, Move }
import ./games { play_all }

pub fn every_move() -> List<Move> {
  var moves: List<Move> = [:await_midnight, :begin_again(none)]
  for place in Place.all { moves.push(:go(place)) }
  for thing in Thing.all { moves.push(:pick_up(thing)) }
  for person in residents {
    moves.extend([:talk(person), :begin_again(person), :ask_favor(person, :usual_day)])
    moves.push(:hear_story(person))
    for station in Station.all { moves.push(:ask_favor(person, :keep(station))) }
    for thing in Thing.all {
      moves.extend([:give(thing, person), :ask_for(thing, person)])
    }

    moves.push(:ask_favor(person, :bring(Thing.all[Int(person)], to: :tobias)))
  }

  moves
}

// Plays ten Tuesdays, and shows `check` the game before and after each move.
pub fn play_at_random(seed: u8, check: fn(Game, Game)) {
  moves = every_move()
  var game = Game(), rng = random.new(seed)
  while game.town.day <= 10 and game.phase != :wednesday {
    allowed = moves.filter(move => game.allows(move))
    before = copy game
    play_all(edit game, [allowed[rng.below(allowed.size)]])
    check(before, game)
  }
}

// Plays three Tuesdays. On each you mostly trail one resident. That's often Pip, starting from the
// bakery, since taking the loaf and handing it over changes his plan and then changes it back.
pub fn play_nosily(seed: u8, check: fn(Game, Move)) {
  var game = Game(), rng = random.new(seed)
  for _ in 0..3 {
    quarry = if rng.below(2) == 0 { Person.pip } else { residents[rng.below(residents.size)] }
    for hour in 0..=last_hour {
      for _ in 0..5 {
        moves = prying(game)
        if moves.is_empty() { break }
        move = moves[rng.below(moves.size)]
        play_all(edit game, [move])
        check(game, move)
      }

      if hour == last_hour { break }
      place = match rng.below(4) {
        0 => Place.all[rng.below(Place.all.size)]
        _ if hour == 0 => :bakery
        else => after_a_wait(game).town.stage.place(quarry)
      }

      play_all(edit game, [:go(place)])
      check(game, :go(place))
    }

    sleepers = residents.filter(person => not game.town.is_awake(person))
    night = Move.begin_again(sleepers[rng.below(sleepers.size)])
    play_all(edit game, [:await_midnight, night])
    check(game, night)
  }
}

fn prying(game: Game) -> List<Move> {
  var moves = Thing.all.map(thing => Move.pick_up(thing))
  for person in residents {
    moves.extend([:talk(person), :talk(person), :hear_story(person)])
    for thing in Thing.all { moves.push(:give(thing, person)) }
  }

  moves.filter(move => game.allows(move))
}

pub fn after_a_wait(game: Game) -> Game {
  var later = copy game
  play_all(edit later, [:go(game.town.here())])
  later
}

// What sets one meddling player apart from another.
pub data Leanings {
  // The moves that they'd like to make now, whether or not those are allowed.
  temptations: fn(Game, edit random.Rng) -> List<Move>,
  // By day, they let time pass on one turn in this many.
  turns_per_hour: Int,
  // At midnight, each sleeper has one chance of being woken, and nobody has this many.
  chances_of_waking_nobody: Int,
}

pub fn meddle(game: Game, leanings: Leanings, edit rng: random.Rng) -> Move {
  if game.phase == :midnight {
    sleepers = residents.filter(person => not game.town.is_awake(person))
    return :begin_again(sleepers.get(rng.below(sleepers.size + leanings.chances_of_waking_nobody)))
  }

  moves = leanings.temptations(game, edit rng).filter(move => game.allows(move))
  if not moves.is_empty() and rng.below(leanings.turns_per_hour) > 0 {
    return moves[rng.below(moves.size)]
  }

  if game.town.hour == last_hour { return :await_midnight }
  :go(Place.all[rng.below(Place.all.size)])
}
