// What people are said to be doing, once the day has made their usual line untrue.
import test_tabs { BrowserTab, css, open_tab }
import ../helpers/games { idle_and_wake }
import ../helpers/page { give, hear, open_game, sleep_on_it, spend, wake }

with test_tabs

// What a card says, and then the timetable's tip and the Journal for the same hour.
fn accounts(tab: BrowserTab, name: Str) -> List<Text> {
  card = tab.texts(css("#neighbor-{name} .doing"))
  tab.click("Timetable")
  tip = tab.attribute(css(".slot.now[data-person={name}] .place"), "data-tip") else ""
  tab.click("Journal")
  card + [tip, tab.texts(css(".journal p")).last() else ""]
}

fn all_say(tab: BrowserTab, name: Str, words: Str) -> Bool {
  accounts(tab, name).count(it => it.contains(words)) == 3
}

// You've seen the tin found, and it's 8 am on the next Tuesday.
fn get_the_tin() -> BrowserTab {
  tab = open_tab("/")
  spend(tab, ["Inn", "Quay", "Take the lamp oil", "Inn", "Inn", "Inn", "Tide mill"])
  sleep_on_it(tab)
  spend(tab, ["Tide mill", "Uncover the savings tin"])
  tab
}

test "Bram isn't losing the yard on the day that he's handed the tin, but is on the next" {
  tab = get_the_tin()
  tab.click("Boatyard")
  give(tab, "savings tin", "Bram")
  spend(tab, ["Inn", "Inn", "Post office"])
  expect all_say(tab, "bram", "Bram has good news for the bank.")
  expect tab.count(css("#neighbor-bram .badge.warning")) == 0
  tab.click("Boatyard")
  expect all_say(tab, "bram", "Bram sweeps a yard that he gets to keep.")
  expect not tab.screen().contains("told no") and not tab.screen().contains("won't be his")

  sleep_on_it(tab)
  spend(tab, ["Inn", "Inn", "Inn", "Inn", "Post office"])
  expect all_say(tab, "bram", "Bram telephones the bank, and is told no.")
  tab.click("Boatyard")
  expect all_say(tab, "bram", "Bram sweeps a yard that won't be his tomorrow.")
}

test "Bram stops losing the yard in the very hour that he's handed the tin" {
  tab = get_the_tin()
  spend(tab, ["Inn", "Inn", "Inn", "Post office", "Boatyard"])
  expect all_say(tab, "bram", "Bram sweeps a yard that won't be his tomorrow.")
  give(tab, "savings tin", "Bram")
  expect all_say(tab, "bram", "Bram sweeps a yard that he gets to keep.")

  // He really was turned down, two hours before.
  expect tab.is_visible("Bram telephones the bank, and is told no.")
}

test "on his old routine, a wakened Bram is only losing the yard on a day without the tin" {
  tab = get_the_tin()
  tab.click("Boatyard")
  give(tab, "savings tin", "Bram")
  wake(tab, "Bram")
  hear(tab, "Bram")
  tab.click("Read Tuesday no. 2 in the Journal: Bram")
  expect tab.has_text(css(".journal"), "Bram has good news for the bank.")
  expect tab.has_text(css(".journal"), "Bram sweeps a yard that he gets to keep.")

  spend(tab, ["Ask Bram a favor", css("button.usual"), "Tide mill", "Uncover the savings tin"])
  tab.click("Boatyard")
  has_had_it = each(true, false)
  if has_had_it {
    give(tab, "savings tin", "Bram")
    tab.click("Ask for the savings tin")
  }

  spend(tab, ["Inn", "Inn", "Post office"])
  expect all_say(tab, "bram", if has_had_it { "has good news" } else { "is told no" })
}

test "Ines has found Mara if they were both at the inn, whether or not you were" {
  tab = open_tab("/")
  spend(tab, ["Take the novel", "Bakery"])
  give(tab, "novel", "Mara")
  spend(tab, ["Inn", "Inn", each("Inn", "Beach"), "Chapel"])
  expect all_say(tab, "ines", "Ines has found Mara after all, and gets her breath back.")
  expect not tab.screen().contains("hasn't found")
}

test "Ines still hasn't found Mara if Mara was somewhere else" {
  tab = open_game(idle_and_wake([:mara]))
  spend(tab, ["Inn", "Inn", "Inn", "Tide mill"])
  expect tab.count(css("#neighbor-mara")) == 1
  tab.click("Chapel")
  expect all_say(tab, "ines", "Ines still hasn't found Mara, and has started to worry.")
}

test "Tobias isn't expecting his oil when he has it already" {
  tab = open_tab("/")
  spend(tab, ["Inn", "Quay"])
  is_early = each(true, false)
  if is_early { tab.click("Take the lamp oil") }
  tab.click("Lighthouse")
  if is_early { give(tab, "lamp oil", "Tobias") }
  tab.click("Lighthouse")
  ending = if is_early { "and takes the air." } else { "expecting his oil." }
  expect all_say(tab, "tobias", "Tobias stands at the door, {ending}")
}
