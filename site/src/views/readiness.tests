// Who the page says is ready for Wednesday.
import test_tabs { BrowserTab, css, open_tab }
import ../helpers { ask_to, give, open_game, spend, stay_up, wake }
import ../rules/game { idle_and_wake }

with test_tabs

fn badge_in_people(tab: BrowserTab, name: Str) -> List<Text> {
  tab.click("People")
  tab.texts(css(".profile[data-person={name}] .badge"))
}

test "Bram is ready from the hour when he digs out the tin, and the ending counts him" {
  tab = open_game(idle_and_wake([:ines, :bram]))
  ask_to(tab, "Ines", "lamp")
  ask_to(tab, "Bram", "bell")
  tab.click("Inn")
  expect badge_in_people(tab, "bram") == ["Remembers"]
  tab.click("Inn")
  expect badge_in_people(tab, "bram") == ["Ready for Wednesday"]
  spend(tab, ["Inn", "Beach", "Take the gate crank", "Inn", "Inn", "Inn", "Tide mill"])
  tab.click("Open the tide gate at midnight")
  expect tab.texts(css(".score")) == ["3 of 7 were ready for it."]
  expect tab.texts(css(".fate[data-person=bram] .badge")) == ["Ready, and remembers"]
}

test "once Bram has dug out the tin, a day's fishing doesn't make him prefer the loop" {
  tab = open_game(idle_and_wake([:ines, :bram]))
  stay_up(tab)
  tab.click("Wake nobody tonight")
  expect tab.texts(css("#neighbor-bram .badge")) == ["Ready for Wednesday"]
  ask_to(tab, "Bram", "bell")
  expect tab.is_visible("Bram promises to ring the bell at midnight.")
}

test "Tobias is ready once he has taken the letter himself" {
  tab = open_tab("/")
  spend(tab, ["Inn", "Inn", "Inn", "Beach", "Inn", "Post office"])
  wake(tab, "Ines")
  wake(tab, "Tobias")
  tab.click("Compare notes with Tobias")
  ask_to(tab, "Tobias", "gate")
  ask_to(tab, "Ines", "lamp")
  spend(tab, ["Bakery", "Take the loaf", "Boatyard"])
  give(tab, "loaf", "Bram")
  expect badge_in_people(tab, "tobias") == ["Remembers"]
  tab.click("Inn")
  expect badge_in_people(tab, "tobias") == ["Ready for Wednesday"]
  spend(tab, ["Inn", "Inn", "Inn", "Inn", "Chapel", "Ring the bell at midnight"])
  expect tab.texts(css(".score")) == ["3 of 7 were ready for it."]
  expect tab.texts(css(".fate[data-person=tobias] .badge")) == ["Ready, and remembers"]
}

const ready_sleeper = "Sleeper, ready today"

fn give_pip_the_cake() -> BrowserTab {
  tab = open_tab("/")
  spend(tab, ["Inn", "Inn", "Inn", "Inn", "Bakery", "Take the birthday cake", "Boatyard"])
  expect badge_in_people(tab, "pip") == ["Sleeper"] and tab.count(css(".neighbor .badge")) == 0
  give(tab, "birthday cake", "Pip")
  tab
}

test "a sleeper who's ready has a badge until midnight, and only keeps it if you wake them" {
  tab = give_pip_the_cake()
  expect tab.texts(css("#neighbor-pip .badge")) == [ready_sleeper]
  expect badge_in_people(tab, "pip") == [ready_sleeper]
  stay_up(tab)
  expect tab.has_text(css("#about-pip"), ready_sleeper)
  expect tab.has_text(css("#about-pip"), "whereabouts known")

  is_woken = each(false, true)
  spend(tab, if is_woken { ["Choose Pip", "Wake Pip"][..] } else { ["Wake nobody tonight"][..] })
  expect badge_in_people(tab, "pip") == [if is_woken { "Ready for Wednesday" } else { "Sleeper" }]
  expect tab.count(css("#neighbor-pip .badge")) == if is_woken { 1 } else { 0 }
}

test "People shows a sleeper as ready even if you weren't there" {
  tab = open_game(idle_and_wake([:ines]))
  spend(tab, ["Inn", "Inn"])
  expect badge_in_people(tab, "mara") == ["Sleeper"]
  tab.click("Inn")
  expect badge_in_people(tab, "mara") == [ready_sleeper]
}
