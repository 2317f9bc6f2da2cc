// Steps that the page tests share.
import json
import test_tabs { BrowserTab, css, open_tab, role }
import ../rules/cast { Thing }
import ../rules/game { Game, Move }

// Opens the page on a saved game.
pub fn open_game(moves: [Move]) -> BrowserTab {
  tab = open_tab("/")
  tab.store(:local, "who-else-remembers", save_of(moves))
  tab
}

pub fn save_of(moves: [Move]) -> Text { `{"moves":` + json.encode<List<Move>>(moves) + "}" }

pub fn spend(tab: BrowserTab, places: [Str]) {
  for place in places { tab.click(place) }
}

pub fn stay_up(tab: BrowserTab) {
  while not tab.is_disabled("Inn") { tab.click("Inn") }
  tab.click("Wait for midnight")
}

pub fn wake(tab: BrowserTab, name: Str) {
  stay_up(tab)
  tab.click("Choose {name}")
  tab.click("Wake {name}")
}

pub fn sleep_on_it(tab: BrowserTab) {
  stay_up(tab)
  tab.click("Wake nobody tonight")
}

pub fn give(tab: BrowserTab, thing: Str, name: Str) {
  tab.click("Give to {name}")
  tab.click(role(:menuitem, thing))
}

pub fn ask_to(tab: BrowserTab, name: Str, station: Str) {
  tab.click("Ask {name} a favor")
  tab.click(css("button[data-station={station}]"))
}

pub fn hear(tab: BrowserTab, name: Str) { tab.click("Hear their story: {name}") }

// Makes a move through the page's own controls. `game` is what the page is showing.
pub fn make(tab: BrowserTab, game: Game, move: Move) {
  match move {
    :go(place) => tab.click(place.title)
    :pick_up(thing) => tab.click(label_to_take(game, thing))
    :give(thing, to) => give(tab, thing.title, to.title)
    :ask_for(thing, _) => tab.click("Ask for the {thing.title}")
    :talk(person) => tab.click(css("#neighbor-{person.name} .actions > button:first-child"))
    :hear_story(person) => hear(tab, person.title)
    :ask_favor(person, :keep(station)) => ask_to(tab, person.title, station.name)
    :ask_favor(person, :usual_day) =>
      spend(tab, ["Ask {person.title} a favor", css("button.usual")])
    :ask_favor(person, :bring(thing, to)) => {
      tab.click("Ask {person.title} a favor")
      tab.type("What to take", thing.title)
      tab.type("Who to take it to", to.title)
      tab.click("Ask")
    }
    :await_midnight => tab.click(css(".scene footer > .primary"))
    :begin_again(some(person)) => spend(tab, ["Choose {person.title}", "Wake {person.title}"])
    :begin_again(none) => tab.click(css(".midnight > .primary"))
  }
}

pub fn label_to_take(game: Game, thing: Thing) -> Text {
  "{if game.town.stage.spot(thing) is :hidden(_) { "Uncover" } else { "Take" }} the {thing.title}"
}
