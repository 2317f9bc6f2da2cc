// Each step of a detour that's for something, played in a real game to see that it comes off.
import ../helpers/games { idle_and_wake, idle_and_wake_nobody, played, walk }
import ./cast { residents }
import ./game { Move, replay }
import ./notebook

// After these moves, you're with this sleeper on a detour, and have just seen this.
data Errand { moves: List<Move>, person: Person, outcome: Event }

const posy_for_ines: List<Move> = [
  :go(:chapel),
  :pick_up(:flowers),
  :go(:quay),
  :give(:flowers, to: :ines),
]

const no_loaf: List<Move> = [:go(:bakery), :pick_up(:loaf)] + walk([:inn, :inn, :inn])
const no_oil: List<Move> = walk([:quay, :quay]) + [:pick_up(:oil)]

const agnes_comes_late = Errand {
  moves: idle_and_wake([:mara]) + walk([:inn, :inn, :chapel]),
  person: :agnes,
  outcome: :uncovered(:agnes, :fiddle),
}

const errands: List<Errand> = [
  agnes_comes_late,
  // Once she's given Mara the posy, Ines puts a favor before her noon bun.
  Errand {
    moves: idle_and_wake([:ines])
      + idle_and_wake_nobody
      + [:ask_favor(:ines, :bring(:tin, to: :bram))]
      + walk([:bakery; 6]),
    person: :mara,
    outcome: :set_out(:mara, :cake),
  },
  Errand {
    moves: posy_for_ines + [:go(:bakery)],
    person: :ines,
    outcome: :gave(:ines, :flowers, to: :mara),
  },
  // Mara spends noon on the beach, and then takes her rolls to the inn.
  Errand {
    moves: idle_and_wake([:mara])
      + [:ask_favor(:mara, :usual_day)]
      + posy_for_ines
      + walk([:inn, :inn]),
    person: :ines,
    outcome: :gave(:ines, :flowers, to: :mara),
  },
  Errand {
    moves: idle_and_wake([:tobias]) + walk([:post; 7]),
    person: :felix,
    outcome: :uncovered(:felix, :letter),
  },
  Errand { moves: no_oil + walk([:mill; 4]), person: :tobias, outcome: :uncovered(:tobias, :tin) },
  Errand { moves: no_loaf + [:go(:beach)], person: :pip, outcome: :uncovered(:pip, :crank) },
  Errand { moves: no_loaf + walk([:beach; 2]), person: :pip, outcome: :took(:pip, :crank) },
]

test "a sleeper on a detour does what that step is for" {
  Errand { moves, person, outcome } = each(errands)
  game = played(moves)
  expect game.town.stage.step(person).reason is :detour(_)
  expect notebook.events_at(game.town.mind(:you), game.town.day, game.town.hour).has(outcome)
}

test "every step of a detour that has a task is among those that are played here" {
  person = each(residents)
  covered =
    errands.filter(it => it.person == person).map(it => replay(it.moves).town.stage.step(person))
  var incidents = Person.all.map(by => Incident.stood_up_by(by))
  for thing in Thing.all { incidents.extend([:given(thing), :missing(thing)]) }
  for incident in incidents {
    for step in detour(person, incident) { expect step.task == :idle or covered.has(step) }
  }
}

test "you can take the fiddle that Agnes turns out late" {
  var game = replay(agnes_comes_late.moves)
  expect game.town.stage.spot(:fiddle) == :lying(:chapel)
  expect game.play(:pick_up(:fiddle)) and game.town.stage.holds(:you, :fiddle)
}
