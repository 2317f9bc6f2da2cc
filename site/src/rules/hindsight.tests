// Stories and their verdicts, compared with what an onlooker who sees the whole town would say, in
// games where you keep asking favors and getting in the way.
import random
import ../helpers/games { play_all }
import ../helpers/players { Leanings, meddle }
import ./cast { Hour, Person, Place, Station, Thing, residents }
import ./finale
import ./game { Game, Move }
import ./notebook
import ./step { Favor }
import ./verdict { Setback, Verdict }

const asking_favors = Leanings { temptations, turns_per_hour: 4, chances_of_waking_nobody: 1 }

fn temptations(game: Game, edit rng: random.Rng) -> List<Move> {
  (thing, to) = (Thing.all[rng.below(Thing.all.size)], residents[rng.below(residents.size)])
  var moves = Thing.all.map(it => Move.pick_up(it))
  for person in residents {
    moves.extend([:hear_story(person), :talk(person), :ask_favor(person, :bring(thing, to))])
    moves.push(:ask_favor(person, :keep(Station.all[rng.below(3)])))
    if rng.below(4) == 0 { moves.push(:ask_favor(person, :usual_day)) }
    for it in Thing.all {
      moves.extend([:give(it, person), :ask_for(it, person)])
      if game.town.stage.holds(person, it) { moves.push(:ask_favor(person, :bring(it, to))) }
    }
  }

  moves
}

// One resident's day, written from the town as it stands after each move.
data Day {
  places: List<Place> = [],
  was_perfect: Bool = false,
  last_sights: Map<Thing, Setback> = Map(),
  promise: Favor? = none,
  // These three start afresh with each promise.
  was_taken: Bool = false,
  was_refused: Bool = false,
  wish_hours: List<Hour> = [],
  verdict: Verdict? = none,
}

fn Day.follow(edit self, person: Person, before: Game, move: Move, after: Game) {
  (stage, hour) = (after.town.stage, after.town.hour)
  step = stage.step(person)
  if move is :go(_) | :begin_again(_) {
    @places.push(step.place)
    if step.reason is :wish | :perfect_day(_) { @wish_hours.push(hour) }
    if step.task is :enjoy(thing) and stage.holds(person, thing) { @was_perfect = true }
  }

  for thing in Thing.all {
    match stage.spot(thing) {
      :lying(place) if place == step.place =>
        @last_sights[thing] = :last_saw(thing, none, place, hour)
      :held(holder) if stage.place(holder) == step.place =>
        @last_sights[thing] = :last_saw(thing, holder, step.place, hour)
      else => {}
    }
  }

  if move is :ask_favor(who, favor) and who == person {
    self = Day { ..self, promise: favor, was_taken: false, was_refused: false, wish_hours: [] }
  }

  // It's the recipient who says what came of an offer.
  if @promise is some(:bring(thing, to)) {
    for memory in after.town.mind(to).memories[before.town.mind(to).memories.size..] {
      if memory.event == :gave(person, thing, to) { @was_taken = true }
      if memory.event == :declined(to, thing, from: person) { @was_refused = true }
    }
  }

  if move == :await_midnight { @verdict = @judge(person, after) }
}

fn Day.judge(self, person: Person, midnight: Game) -> Verdict? {
  setback: Setback = match try @promise {
    :usual_day => return none
    :keep(station) if finale.keeper(midnight.town, station) == person => return :kept
    :bring(..) if @was_taken => return :kept
    :bring(_, to) if @was_refused => :refused(to)
    :bring(thing, to) if midnight.town.stage.holds(person, thing) => :never_found(to)
    :bring(thing, _) => @last_sights.get(thing) else :never_saw(thing)
    :keep(station) => @last_sights.get(station.thing) else :never_saw(station.thing)
  }

  :broken(setback, @wish_hours)
}

// A story's days, each with its number, its places and its verdict.
type Outline = List<(Int, List<Place>, Verdict?)>

fn outline(game: Game, person: Person) -> Outline {
  story = game.stories.get(person) else return []
  List.filled_by(story.last_day() - story.first_day() + 1, index => {
    day = story.first_day() + index
    (day, notebook.scenes_on(story, day).map(scene => scene.place), story.verdict(day))
  })
}

// Plays nine Tuesdays, and returns the verdicts that you heard.
fn check_stories(seed: u8) -> List<Verdict> {
  var game = Game(), rng = random.new(seed)
  var lives = Map.of(residents, person => (person, Map<Int, Day>()))
  var told = Map<Person, Outline>()
  for person, edit days in lives {
    days.get_or_insert(1, Day {}).follow(person, game, :go(:inn), game)
  }

  while game.town.day <= 9 and game.phase != :wednesday {
    (before, move) = (copy game, meddle(game, asking_favors, edit rng))
    play_all(edit game, [move])
    for person, edit days in lives {
      if move is :begin_again(_) and not game.town.is_awake(person) { days.clear() }
      days.get_or_insert(game.town.day, Day {}).follow(person, before, move, game)
    }

    if move is :hear_story(person) {
      told[person] = []
      for number, day in lives[person] {
        told[person].push((number, day.places, day.verdict))
        if day.was_perfect and game.town.stance(person) == :prefers_the_loop { break }
      }

      earlier = before.stories.get(person)?.memories else []
      expect game.stories[person].memories[..earlier.size] == earlier
      expect outline(game, person) == told[person]
    }

    for person in residents.filter(it => move != :hear_story(it)) {
      expect game.stories.get(person) == before.stories.get(person)
    }
  }

  told.values().flat_map(days => days.filter_map(day => day.2))
}

test "each story has the days that an onlooker saw, and the verdicts that they'd give" {
  set_time_limit(120s)
  verdicts = List.filled_by(256, seed => u8(seed)).flat_map(check_stories)

  // It takes that many games to come to every kind.
  expect verdicts.has(:kept)
  expect verdicts.any(it => it is :broken(:refused(_), _))
  expect verdicts.any(it => it is :broken(:never_found(_), _))
  expect verdicts.any(it => it is :broken(:last_saw(_, some(_), ..), _))
  expect verdicts.any(it => it is :broken(:last_saw(_, none, ..), _))
  expect verdicts.any(it => it is :broken(:never_saw(_), [_, ..]))
}
