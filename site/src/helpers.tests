// Steps that the page tests share.
import test_tabs { BrowserTab, css, role }

pub fn spend(tab: BrowserTab, places: [Str]) {
  for place in places { tab.click(place) }
}

pub fn stay_up(tab: BrowserTab) {
  while not tab.is_disabled("Inn") { tab.click("Inn") }
  tab.click("Wait for midnight")
}

pub fn wake(tab: BrowserTab, name: Str) {
  stay_up(tab)
  tab.click("Choose {name}")
  tab.click("Wake {name}")
}

pub fn give(tab: BrowserTab, thing: Str, name: Str) {
  tab.click("Give to {name}")
  tab.click(role(:menuitem, thing))
}

pub fn ask_to(tab: BrowserTab, name: Str, station: Str) {
  tab.click("Ask {name} a favor")
  tab.click(css("button[data-station={station}]"))
}
