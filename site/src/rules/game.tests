import ../helpers/games { finish_day, play_all, quickest_ending, stay_until, third_morning }
import ./cast { Hour }
import ./memory { Event }
import ./notebook
import ./recall { Recall }

fn remembers(game: Game, person: Person, event: Event) -> Bool {
  game.town.mind(person).memories.any(memory => memory.event == event)
}

test "three who remember can end the loop on the third Tuesday" {
  var game = Game()
  play_all(edit game, quickest_ending)
  expect game.phase == :wednesday and game.town.day == 3
  expect not game.play(:begin_again(none))
}

test "the loop goes on if any one part of the plan is left out" {
  left_out = each<Move>(
    :ask_favor(:pip, :keep(:gate)),
    :ask_favor(:ines, :keep(:lamp)),
    :pick_up(:loaf),
    :give(:loaf, to: :bram),
  )
  expect replay(quickest_ending.filter(move => move != left_out)).phase == :midnight
}

test "the loop goes on if you're at the wrong place at midnight" {
  expect replay(quickest_ending.map(move => if move == :go(:chapel) {
    :go(:mill)
  } else {
    move
  })).phase == :midnight
}

test "you can dig up a hidden thing once you've seen it found" {
  var game = Game()
  play_all(edit game, [:go(:beach)])
  expect not game.play(:pick_up(:crank))
  finish_day(edit game, none)
  play_all(edit game, [:go(:beach), :pick_up(:crank)])
  expect game.town.stage.holds(:you, :crank)
}

test "a sleeper won't promise anything, or part with what they carry" {
  var game = Game()
  play_all(edit game, [:go(:quay)])
  expect not game.play(:ask_favor(:ines, :keep(:lamp)))
  expect not game.play(:ask_for(:oil, from: :ines))
  finish_day(edit game, :ines)
  play_all(edit game, [:ask_for(:oil, from: :ines)])
  expect game.town.stage.holds(:you, :oil)
}

test "what you know only reaches a helper when you compare notes, and it goes both ways" {
  var game = Game()
  play_all(edit game, [:go(:lighthouse), :go(:quay), :go(:lighthouse)])
  finish_day(edit game, :pip)
  expect not remembers(game, :pip, :set_out(:ines, :oil))
  expect not remembers(game, :you, :uncovered(:pip, :crank))
  play_all(edit game, [:talk(:pip)])
  expect remembers(game, :pip, :set_out(:ines, :oil))
  expect remembers(game, :you, :uncovered(:pip, :crank))
}

test "comparing notes again adds nothing but the talk itself" {
  var game = Game()
  finish_day(edit game, :pip)
  play_all(edit game, [:talk(:pip)])
  before = game.town.mind(:pip).memories.count(memory => memory.is_hearsay)
  play_all(edit game, [:talk(:pip)])
  expect game.town.mind(:pip).memories.count(memory => memory.is_hearsay) == before
}

test "nobody is woken twice, or before midnight" {
  var game = Game()
  expect not game.play(:begin_again(:pip)) and not game.play(:await_midnight)
  finish_day(edit game, :pip)
  stay_until(edit game, last_hour)
  expect not game.play(:go(:quay))
  play_all(edit game, [:await_midnight])
  expect not game.play(:begin_again(each<Person>(:pip, :you)))
}

test "an untouched Tuesday runs wholly as usual, and one with a helper doesn't" {
  var game = Game()
  finish_day(edit game, :felix)
  finish_day(edit game, none)
  expect game.tuesdays[0] == Tuesday { wakened: 0, entries_as_usual: 63 }
  expect game.tuesdays[1].wakened == 1 and game.tuesdays[1].entries_as_usual < 56
}

test "a helper's old notes don't bring back a plan, and yours pass on a return to an earlier one" {
  var game = Game()
  finish_day(edit game, :agnes)
  play_all(edit game, [:ask_favor(:agnes, :usual_day), :talk(:pip), :talk(:agnes)])
  play_all(edit game, [:go(:bakery), :pick_up(:loaf), :go(:bakery), :talk(:pip)])
  play_all(edit game, [:go(:inn), :talk(:agnes)])
  expect notebook.entry(game.town.mind(:you), :pip, 6)?.latest.place == :beach

  // Agnes last heard that Pip would be on the beach at 6 pm, and still thinks so.
  play_all(edit game, [:go(:inn), :give(:loaf, to: :pip), :talk(:pip), :go(:beach)])
  expect lead_to_pip(game, :agnes, 6) == :beach
  play_all(edit game, [:talk(:agnes)])
  expect lead_to_pip(game, :agnes, 6) == :yard
  entry = notebook.entry(game.town.mind(:you), :pip, 6)
  expect entry?.latest.place == :yard and entry?.crossed_out == :beach
}

test "a helper drops a plan that they saw come to nothing on its own day" {
  var game = Game()
  finish_day(edit game, :agnes)
  play_all(edit game, [:ask_favor(:agnes, :usual_day), :talk(:pip), :talk(:agnes)])
  expect lead_to_pip(game, :agnes, 3) == :inn

  // With no loaf to take home, Pip stays away from the inn at noon, where Agnes has her lunch.
  play_all(edit game, [:go(:bakery), :pick_up(:loaf), :go(:quay), :go(:quay)])
  expect game.town.stage.place(:agnes) == :inn and game.town.stage.place(:pip) == :bakery
  finish_day(edit game, :pip)
  expect lead_to_pip(game, :agnes, 3) is none
}

test "a helper who's asked to make the same delivery again makes it again" {
  var game = Game()
  finish_day(edit game, :ines)
  finish_day(edit game, :mara)
  errand = Move.ask_favor(:ines, :bring(:oil, to: :mara))
  play_all(edit game, [:talk(:mara), :talk(:ines), :ask_favor(:mara, :usual_day)])
  play_all(edit game, [errand, :go(:bakery), :ask_for(:oil, from: :mara), :give(:oil, to: :ines)])
  play_all(edit game, [errand, :go(:bakery)])
  expect game.town.stage.holds(:mara, :oil)
}

fn lead_to_pip(game: Game, helper: Person, hour: Hour) -> Place? {
  recall = Recall { ..game.town.outlook(helper), hour }
  if recall.lead_to_person(:pip) is :now(lead) { lead.place } else { none }
}

// A save from before a change of rules can hold moves that are no longer allowed.
test "going back goes to the last morning that dawned, past any night that's skipped" {
  expect until_morning(quickest_ending) == third_morning
  expect until_morning(quickest_ending + [:begin_again(:mara), :go(:quay)]) == third_morning
  expect until_morning(third_morning + [:go(:quay), :begin_again(none)]) == third_morning
  expect until_morning([:go(:quay), :begin_again(none)]).is_empty()
}

// Within an hour, Mara's turn comes before Felix's, and Agnes's comes after.
test "Felix takes the oil from a helper at noon, if he's looked for it first" {
  helper = each<Person>(:mara, :agnes)
  var game = Game()
  play_all(edit game, [:talk(:felix), :go(:quay), :go(:quay), :go(:quay)])
  finish_day(edit game, helper)
  play_all(edit game, [:pick_up(:novel), :talk(helper)])
  play_all(edit game, [:ask_favor(helper, :bring(:oil, to: :felix)), :go(:quay)])
  stay_until(edit game, 3)
  expect game.town.stage.step(helper).task == :hand(:oil, to: :felix)
  expect remembers(game, :felix, :missed(:felix, :oil))
  expect game.town.stage.holds(if helper == :agnes { :felix } else { helper }, :oil)
}
