import test_tabs { BrowserTab, css, open_tab }
import ./helpers/games {
  at_the_yard_with_the_loaf, breakfast_with_ines, quickest_ending, second_midnight, third_morning,
}
import ./helpers/page { make, open_game, save_of, spend, wake }
import ./rules/game { Move, replay }

with test_tabs

test "a reload carries on from the same moment" {
  tab = open_tab("/")
  wake(tab, "Ines")
  spend(tab, ["Compare notes with Ines", "Tide mill", "Take the kite"])
  before = tab.screen()
  tab.reload()
  expect tab.screen() == before and tab.texts(css(".pockets .thing")) == ["kite"]
}

test "two tabs play the same game" {
  (first, second) = (open_tab("/"), open_tab("/"))
  first.click("Bakery")
  second.click("Take the loaf")
  first.click("Quay")
  for tab in [first, second] {
    expect tab.texts(css(".dial p")) == ["Tuesday no. 1, 10 am"]
    expect tab.texts(css(".pockets .thing")) == ["loaf"]
  }
}

// A tab misses what others save while it's frozen, or in the browser's back/forward cache.
test "a tab that missed two days of play elsewhere doesn't save its old game over them" {
  tab = open_tab("/")
  tab.click("Inn")
  tab.store(:local, "who-else-remembers", save_of(third_morning), is_heard: false)
  tab.click("Quay")
  expect tab.stored(:local, "who-else-remembers") == save_of(third_morning)
  expect tab.texts(css(".dial p")) == ["Tuesday no. 3, 6 am"]
}

// The other tab may be behind too, if it has gone back a morning or started over.
test "whatever you click in a tab that's out of date, it keeps the saved game and shows that" {
  set_time_limit(120s)
  shown = quickest_ending[..each(0..=quickest_ending.size)]
  saved = each<List<Move>>([], second_midnight, quickest_ending)
  if shown == saved { return }

  tab = open_game(shown)
  tab.store(:local, "who-else-remembers", save_of(saved), is_heard: false)
  if quickest_ending.get(shown.size) is some(move) {
    make(tab, replay(shown), move)
  } else {
    tab.click("Go back to the last Tuesday morning")
  }

  expect tab.stored(:local, "who-else-remembers") == save_of(saved)
  expect tab.screen() == open_tab("/").screen()
}

test "starting over asks first" {
  tab = open_tab("/")
  wake(tab, "Ines")
  spend(tab, ["Start over", "Keep playing"])
  expect tab.texts(css(".dial p")) == ["Tuesday no. 2, 6 am"]
  spend(tab, ["Start over", "Forget everything"])
  tab.reload()
  expect tab.texts(css(".dial p")) == ["Tuesday no. 1, 6 am"] and tab.is_disabled("Start over")
}

test "a damaged save starts a new game, and a move that isn't allowed is skipped" {
  tab = open_tab("/")
  tab.store(:local, "who-else-remembers", "not a game")
  tab.reload()
  expect tab.texts(css(".dial p")) == ["Tuesday no. 1, 6 am"]
  tab.store(
    :local,
    "who-else-remembers",
    `{"moves":["await_midnight",{"go":"quay"},{"pick_up":"oil"}]}`,
  )
  tab.reload()
  expect tab.texts(css(".dial p")) == ["Tuesday no. 1, 8 am"]
    and tab.count(css(".pockets .thing")) == 0
}

test "the game goes on when nothing can be saved" {
  tab = open_tab("/")
  tab.set_storage_full(true)
  spend(tab, ["Bakery", "Quay"])
  expect tab.texts(css(".dial p")) == ["Tuesday no. 1, 10 am"]
}

test "moves that couldn't be saved aren't undone by the older save, and are saved with the next" {
  tab = open_tab("/")
  tab.click("Bakery")
  tab.set_storage_full(true)
  spend(tab, ["Quay", "Beach"])
  tab.set_storage_full(false)
  tab.click("Inn")
  expect tab.stored(:local, "who-else-remembers")
    == save_of([:go(:bakery), :go(:quay), :go(:beach), :go(:inn)])
}

test "a yes to going back doesn't erase what another tab has played since the question" {
  tab = open_game(quickest_ending)
  tab.click("Go back to the last Tuesday morning")
  another_ending = third_morning + [:talk(:felix)] + quickest_ending[third_morning.size..]
  saved = each(at_the_yard_with_the_loaf, another_ending)
  tab.store(:local, "who-else-remembers", save_of(saved), is_heard: each(true, false))
  if tab.is_visible("Erase that day") { tab.click("Erase that day") }
  expect tab.stored(:local, "who-else-remembers") == save_of(saved)
  expect tab.screen() == open_tab("/").screen()
}

const notice = "Your saved game couldn't be read, so this is a new one."

fn open_with_save(text: Str) -> BrowserTab {
  tab = open_tab("/")
  tab.store(:local, "who-else-remembers", text)
  tab.reload()
  tab
}

test "a save that can't be read is mentioned, until your first move" {
  tab = open_with_save(`{"moves":[{"go":"quay"},{"go":"in`)
  expect tab.texts(css(".dial p")) == ["Tuesday no. 1, 6 am"] and tab.is_visible(notice)
  tab.click("Bakery")
  expect not tab.is_visible(notice)
  tab.reload()
  expect tab.texts(css(".dial p")) == ["Tuesday no. 1, 8 am"] and not tab.is_visible(notice)
}

test "a first visit says nothing of a save, and nor does one with a move to skip" {
  expect not open_tab("/").is_visible(notice)
  expect not open_with_save(`{"moves":["await_midnight",{"go":"quay"}]}`).is_visible(notice)
}

test "whatever is saved, the page either carries on from it or says that it can't" {
  whole = save_of(breakfast_with_ines)
  readable = [whole, save_of([]), save_of([:await_midnight])]
  cut_short = List.filled_by(8, eighths => "{whole[..whole.size * eighths / 8]}")
  text = each(readable + cut_short + ["null", `{"moves":7}`, whole.replace("ines", "nobody")])
  tab = open_with_save(text)
  expect tab.is_visible(notice) == not readable.has(text)
  expect tab.texts(css(".dial p")) == ["Tuesday no. {if text == whole { 2 } else { 1 }}, 6 am"]
  expect tab.stored(:local, "who-else-remembers") == text

  // Any move dismisses it for good, even one that takes no time or can't be saved.
  is_full = each(false, true)
  tab.set_storage_full(is_full)
  tab.click("Talk with Pip")
  expect not tab.is_visible(notice)
  spend(tab, ["Start over", "Forget everything"])
  expect not tab.is_visible(notice)
  if not is_full and not readable.has(text) {
    expect tab.stored(:local, "who-else-remembers.unread") == text
  }
}

test "a save that goes bad while you play loses nothing, and isn't mentioned" {
  tab = open_game([:go(:quay)])
  tab.store(:local, "who-else-remembers", "not a game", is_heard: each(true, false))
  expect tab.texts(css(".dial p")) == ["Tuesday no. 1, 8 am"] and not tab.is_visible(notice)
  tab.click("Beach")
  expect tab.stored(:local, "who-else-remembers") == save_of([:go(:quay), :go(:beach)])
  expect not tab.is_visible(notice)
}

test "a first move in another tab dismisses the notice too" {
  tab = open_with_save("not a game")
  expect tab.is_visible(notice)
  open_tab("/").click("Bakery")
  expect not tab.is_visible(notice)
}
