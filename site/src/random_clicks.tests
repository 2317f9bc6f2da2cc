// Games that are played at random through the page's own controls, with the rules played beside it
// to say what it should show.
import random
import test_tabs { BrowserTab, css, open_tab }
import ./helpers/games { idle_and_wake, play_all }
import ./helpers/page { label_to_take, make, open_game, save_of }
import ./helpers/players { every_move }
import ./rules/cast { Person, Station, Thing, clock, last_hour, residents }
import ./rules/ending { fate }
import ./rules/finale
import ./rules/game { Game, Move, replay }
import ./rules/notebook
import ./rules/routines { routine }
import ./words/midnight_words { outcome }

with test_tabs

test "after any click, in either of two tabs, the page shows the game and has saved it" {
  set_time_limit(120s)
  var rng = random.new(each(0..16)), game = Game(), moves = List<Move>()

  // Begin somewhere in the first week, so that some will help you and some prefer the loop.
  for _ in 0..rng.below(120) {
    move = choose_move(game, edit rng) else break
    play_all(edit game, [move])
    moves.push(move)
  }

  tabs = [open_game(moves), open_tab("/")]
  for _ in 0..20 {
    move = choose_move(game, edit rng) else break
    make(tabs[rng.below(2)], game, move)
    play_all(edit game, [move])
    moves.push(move)

    tab = tabs[rng.below(2)]
    if rng.below(10) == 0 { tab.reload() }
    expect tab.stored(:local, "who-else-remembers") == save_of(moves)
    match game.phase {
      :daytime => {
        check_scene(tab, game)
        check_map(tab, game)
      }
      :midnight => check_midnight(tab, game)
      :wednesday => {}  // The ending has tests of its own.
    }
  }
}

// Random games seldom run into a helper who's up to something.
test "the page shows a helper as they are, all through a day of trailing them" {
  var moves = idle_and_wake([:mara])
  var game = replay(moves), has_seen_mischief = false
  tab = open_game(moves)
  for _ in 0..last_hour {
    place = replay(moves + [:go(:inn)]).town.stage.place(:mara)
    tab.click(place.title)
    play_all(edit game, [:go(place)])
    moves.push(:go(place))
    check_scene(tab, game)
    if game.town.stage.step(:mara).reason == :mischief { has_seen_mischief = true }
  }

  expect has_seen_mischief
}

// The page only offers to deliver things that you know of. Half of the moves pass the time.
fn choose_move(game: Game, edit rng: random.Rng) -> Move? {
  known = notebook.known_things(game.town.mind(:you))
  var moves = every_move().filter(move => game.allows(move))
  moves.retain(move => not (move is :ask_favor(_, :bring(thing, _)) and not known.has(thing)))
  if rng.below(2) == 0 {
    moves.retain(move => move is :go(_) | :await_midnight | :begin_again(_))
  }

  if moves.is_empty() { none } else { moves[rng.below(moves.size)] }
}

fn titles_held_by(game: Game, person: Person) -> List<Text> {
  Thing.all.filter(thing => game.town.stage.holds(person, thing)).map(thing => "{thing.title}")
}

fn check_scene(tab: BrowserTab, game: Game) {
  town = game.town
  expect tab.texts(css(".dial p")) == ["Tuesday no. {town.day}, {clock(town.hour)}"]
  expect tab.texts(css(".pockets .thing")) == titles_held_by(game, :you)
  expect tab.texts(css(".within-reach button"))
    == Thing.all.filter(it => game.allows(:pick_up(it))).map(it => label_to_take(game, it))

  company = residents.filter(person => town.stage.place(person) == town.here())
  expect tab.count(css(".neighbor")) == company.size
  for person in company { check_neighbor(tab, game, person) }

  // An empty chair says that someone prefers the loop.
  absent =
    residents.filter(person => town.stance(person) == :prefers_the_loop and not company.has(person))
  chairs = tab.texts(css(".empty-chair"))
  named = residents.filter(person => chairs.any(words => words.contains(person.title)))
  expect chairs.size == min(named.size, 1) and named == if town.hour == 0 { absent } else { [] }
}

fn check_neighbor(tab: BrowserTab, game: Game, person: Person) {
  (card, stance) = ("#neighbor-{person.name}", game.town.stance(person))
  (step, usual) = (game.town.stage.step(person), routine(person)[game.town.hour])
  is_off_routine =
    step.reason is not :habit(_) or (step.place, step.task) != (usual.place, usual.task)
  var badges: List<Text> = match stance {
    :asleep if fate(game.town, person).is_ready() => ["Sleeper, ready today"]
    :asleep => []
    :restless => ["Remembers"]
    :prefers_the_loop => ["Prefers the loop"]
    :ready => ["Ready for Wednesday"]
  }

  if stance == :asleep and is_off_routine { badges.push("Off routine") }

  expect tab.texts(css("{card} .badge")) == badges
  held = titles_held_by(game, person)
  expect tab.texts(css("{card} .tags .thing")) == held

  will_help = stance is :restless | :ready
  expect tab.is_visible("Compare notes with {person.title}") == will_help
  expect tab.is_visible("Ask {person.title} a favor") == (will_help and game.town.hour < last_hour)
  expect tab.is_visible("Hear their story: {person.title}") == (stance != :asleep)
  for title in held { expect tab.is_visible("Ask for the {title}") == will_help }

  // The figure on the map has the same face as the portrait.
  mouth = "g[stroke-linecap] > path:last-child"
  expect tab.count(css("{card} > .portrait.{stance.name}")) == 1
  expect tab.attribute(css(".figure[data-person={person.name}] {mouth}"), "d")
    == tab.attribute(css("{card} > .portrait {mouth}"), "d")
}

fn check_map(tab: BrowserTab, game: Game) {
  expect tab.texts(css(".signpost.here .name")) == [game.town.here().title]
  for person in residents {
    mind = game.town.mind(:you)
    row = List.filled_by(last_hour + 1, hour => notebook.expected_place(mind, person, hour))
    expect tab.texts(css(".slot[data-person={person.name}] .place"))
      == row.filter_map(place => place.map(it => "{it.title}"))
    expect tab.texts(css(".signpost:has(.guess[data-person={person.name}]) .name"))
      == row[game.town.hour + 1..min(game.town.hour + 2, row.size)].filter_map(
        place => place.map(it => "{it.title}")
      )
  }
}

fn check_midnight(tab: BrowserTab, game: Game) {
  expect tab.texts(css(".outcomes span"))
    == Station.all.map(it => "{outcome(it, finale.keeper(game.town, it) is not none)}")
  for person in residents {
    expect tab.is_disabled("Choose {person.title}") == game.town.is_awake(person)
    expect tab.texts(css("#about-{person.name}")).join("").lower_ascii().contains("ready")
      == fate(game.town, person).is_ready()
  }
}
