// The lines that say how someone's day stands, compared with what an onlooker knows of that day, in
// games where you keep meddling with what those lines are about.
import random
import ../helpers/games { finish_day, play_all }
import ../helpers/players { Leanings, meddle }
import ../rules/cast { Person, Thing, residents }
import ../rules/game { Game, Move }
import ../rules/notebook

// Today, as it's written from the town after each move.
data Day {
  bram_has_had_the_tin: Bool = false,
  ines_is_missing_mara: Bool = false,
  tobias_has_arrived_with_oil: Bool = false,
}

fn Day.follow(edit self, before: Game, after: Game) {
  if after.town.day > before.town.day { self = Day {} }
  stage = after.town.stage
  if stage.holds(:bram, :tin) { @bram_has_had_the_tin = true }
  if stage.place(:ines) == stage.place(:mara) {
    @ines_is_missing_mara = false
  } else if stage.step(:ines).task is :meet(:mara) | :hand(_, :mara)
      and stage.place(:ines) == :bakery {
    @ines_is_missing_mara = true
  }

  if after.town.hour > before.town.hour and before.town.stage.holds(:tobias, :oil) {
    @tobias_has_arrived_with_oil = true
  }
}

// Each thing that may be said, and whether it's so.
fn Day.sayings(self) -> List<(Text, Bool)> {
  [
    ("is told no", not @bram_has_had_the_tin),
    ("won't be his", not @bram_has_had_the_tin),
    ("good news for the bank", @bram_has_had_the_tin),
    ("gets to keep", @bram_has_had_the_tin),
    ("hasn't found Mara", @ines_is_missing_mara),
    ("has found Mara", not @ines_is_missing_mara),
    ("expecting his oil", not @tobias_has_arrived_with_oil),
    ("takes the air", @tobias_has_arrived_with_oil),
  ]
}

const ending_worries = Leanings { temptations, turns_per_hour: 3, chances_of_waking_nobody: 3 }

fn temptations(_game: Game, edit _rng: random.Rng) -> List<Move> {
  var moves: List<Move> = [:ask_for(:tin, from: :bram), :ask_for(:oil, from: :ines)]
  gifts: List<(Thing, Person)> = [
    (:tin, :bram), (:novel, :mara), (:flowers, :ines), (:oil, :tobias),
  ]
  for (thing, to) in gifts { moves.extend([:pick_up(thing), :give(thing, to)]) }
  for person in residents {
    moves.extend([:talk(person), :ask_favor(person, :usual_day)])
    moves.push(:ask_favor(person, :bring(:tin, to: :bram)))
  }

  moves
}

// This hour, as it would be written up from one person's story.
fn latest_scene(game: Game, teller: Person) -> Text {
  story = Story(game.town.mind(teller), game.town.day, game.town.hour)
  scene = notebook.scenes_on(story, game.town.day).last() else return ""
  scene_words(story, scene)
}

// Plays five Tuesdays after one on which you see the tin found, and returns what was said.
fn check_sayings(seed: u8) -> List<Text> {
  var game = Game(), rng = random.new(seed), day = Day {}, said = Set<Text>()
  play_all(edit game, [:go(:quay), :go(:quay), :pick_up(:oil), :go(:mill)])
  finish_day(edit game, none)
  while game.town.day <= 6 {
    before = copy game
    play_all(edit game, [meddle(game, ending_worries, edit rng)])
    day.follow(before, game)
    for teller in Person.all {
      words = latest_scene(game, teller)
      for (saying, is_so) in day.sayings() {
        expect is_so or not words.contains(saying)
        if words.contains(saying) { said.add(saying) }
      }
    }
  }

  said.keys()
}

test "nobody's account of an hour says what that day has made untrue" {
  set_time_limit(120s)
  said = Set.of(List.filled_by(40, seed => u8(seed)).flat_map(check_sayings))
  expect Day {}.sayings().all(((saying, _)) => said.has(saying))
}
