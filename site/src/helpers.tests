// Steps that the page tests share.
import json
import test_tabs { BrowserTab, css, open_tab, role }
import ./rules/game { Move }

// Opens the page on a saved game.
pub fn open_game(moves: [Move]) -> BrowserTab {
  tab = open_tab("/")
  tab.store(:local, "who-else-remembers", save_of(moves))
  tab
}

pub fn save_of(moves: [Move]) -> Text { `{"moves":` + json.encode<List<Move>>(moves) + "}" }

pub fn spend(tab: BrowserTab, places: [Str]) {
  for place in places { tab.click(place) }
}

pub fn stay_up(tab: BrowserTab) {
  while not tab.is_disabled("Inn") { tab.click("Inn") }
  tab.click("Wait for midnight")
}

pub fn wake(tab: BrowserTab, name: Str) {
  stay_up(tab)
  tab.click("Choose {name}")
  tab.click("Wake {name}")
}

pub fn give(tab: BrowserTab, thing: Str, name: Str) {
  tab.click("Give to {name}")
  tab.click(role(:menuitem, thing))
}

pub fn ask_to(tab: BrowserTab, name: Str, station: Str) {
  tab.click("Ask {name} a favor")
  tab.click(css("button[data-station={station}]"))
}

pub fn hear(tab: BrowserTab, name: Str) { tab.click("Hear their story: {name}") }
