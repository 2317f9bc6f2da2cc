// Whole games, played by a patient player, to show that no order of waking people is a dead end.
import random
import ../helpers/games { play_all }
import ./cast { Person, last_hour, residents }
import ./game { Game, Move }
import ./heart
import ./step { Favor }

fn is_ready(game: Game, person: Person) -> Bool { heart.is_ready(game.town.mind(person)) }

fn helpers(game: Game) -> List<Person> { residents.filter(person => game.town.will_help(person)) }

// The second round passes on what was learned in the first.
fn compare_notes(edit game: Game) {
  for person in helpers(game) + helpers(game) { play_all(edit game, [:talk(person)]) }
}

fn share_out_errands(edit game: Game) {
  var free = helpers(game)
  if not is_ready(game, :pip) and game.play(:ask_favor(:mara, :usual_day)) {
    free.retain(person => person != :mara)
  }

  free.retain(person => is_ready(game, person))
  errands: List<Favor> = [
    :bring(:letter, to: :tobias),
    :bring(:tin, to: :bram),
    :bring(:ball, to: :agnes),
  ]
  for errand in errands {
    if errand is :bring(_, to) and not is_ready(game, to) and free.pop() is some(helper) {
      play_all(edit game, [:ask_favor(helper, errand)])
    }
  }
}

// You wait for the cake, carry it to Pip, and spend the evening where Felix might play.
fn spend_day(edit game: Game) {
  for hour in 1..=last_hour {
    var ahead = copy game
    play_all(edit ahead, [:go(:inn)])
    place = if hour == 5 {
      :bakery
    } else if hour == 6 {
      ahead.town.stage.place(:pip)
    } else {
      :inn
    }

    play_all(edit game, [:go(place)])
    _ = game.play(:pick_up(:cake))
    _ = game.play(:give(:cake, to: :pip))
  }

  play_all(edit game, [:await_midnight])
}

pub fn play_until_everyone_is_ready(order: [Person]) -> Game {
  var game = Game()
  while not residents.all(person => game.town.stance(person) == :ready) {
    expect game.town.day < 25
    compare_notes(edit game)
    share_out_errands(edit game)
    spend_day(edit game)
    play_all(edit game, [:begin_again(order.get(game.town.day - 1))])
  }

  compare_notes(edit game)
  jobs: List<Move> = [
    :ask_favor(:ines, :keep(:lamp)),
    :ask_favor(:bram, :keep(:bell)),
    :ask_favor(:felix, :keep(:gate)),
  ]
  play_all(edit game, jobs)
  spend_day(edit game)
  game
}

test "whatever order you wake the whole town in, everyone can reach Wednesday ready" {
  set_time_limit(120s)
  var order = copy residents
  var rng = random.new(each(0..150))
  rng.shuffle(edit order)
  expect play_until_everyone_is_ready(order).phase == :wednesday
}

test "a wish comes true at most once a day, at its own place and hour" {
  game = play_until_everyone_is_ready(each(residents, residents.reversed()))
  for person in residents {
    granted = heart.wishes_granted(game.town.mind(person))
    expect not granted.is_empty() or person is not :agnes | :felix
    for memory in granted {
      expect heart.wish(person)?.aim is some(:enjoy(place, hour, _))
        and (place, hour) == (memory.place, memory.hour)
    }

    expect Set.of(granted.map(memory => memory.day)).size == granted.size
  }
}
