import random
import test_tabs { css }
import ../helpers/games { breakfast_with_ines, play_all }
import ../helpers/page { open_game }
import ../rules/game { Move, replay }

with test_tabs

type Dealing = talk | ask_for_lamp | ask_for_gate | pass_the_oil

fn last_about(subject: Str, lines: [Text]) -> Text? {
  lines.last_where(line => line.contains(subject))
}

test "however you deal with a helper, their card and the journal end on what's true" {
  var rng = random.new(each(0..20))
  dealings = List.filled_by(8, _ => Dealing.all[rng.below(Dealing.all.size)])
  var moves = copy breakfast_with_ines, game = replay(moves)
  for dealing in dealings {
    move: Move = match dealing {
      :talk => :talk(:ines)
      :ask_for_lamp => :ask_favor(:ines, :keep(:lamp))
      :ask_for_gate => :ask_favor(:ines, :keep(:gate))
      :pass_the_oil if game.town.stage.holds(:you, :oil) => :give(:oil, to: :ines)
      :pass_the_oil => :ask_for(:oil, from: :ines)
    }

    play_all(edit game, [move])
    moves.push(move)
  }

  tab = open_game(moves)
  tab.click("Journal")
  card = tab.texts(css("#neighbor-ines .happenings li"))
  journal =
    tab.texts(css(".journal p"))[0].split_text(". ").map(it => "{it.strip_suffix(".") else it}.")

  you_have_it = game.town.stage.holds(:you, :oil)
  for lines in [card, journal] {
    if game.town.outlook(:ines).promise_of(:ines) is some(:keep(station)) {
      expect last_about("promises", lines) == "Ines promises to {station.job} at midnight."
    }

    if dealings.has(:pass_the_oil) {
      expect last_about("lamp oil", lines)
        == if you_have_it { "Ines gives you the lamp oil." } else { "You give Ines the lamp oil." }
    }

    expect Set.of(lines).size == lines.size
  }

  expect tab.is_visible("Thank you. I'll keep it safe.") == (moves.last() == :give(:oil, to: :ines))
}
