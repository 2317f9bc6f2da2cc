import test_tabs { css, open_tab }
import ../helpers/games { third_day_at_eight }
import ../helpers/page { give, open_game, spend, stay_up, wake }

with test_tabs

test "whoever is woken comes to breakfast, and what you carried is back where it was" {
  tab = open_tab("/")
  tab.click("Take the novel")
  wake(tab, "Tobias")
  expect tab.texts(css(".dial p")) == ["Tuesday no. 2, 6 am"]
  expect tab.texts(css("[data-person=tobias] .badge")) == ["Remembers"]
  expect tab.count(css(".pockets .thing")) == 0 and tab.is_visible("Take the novel")
  stay_up(tab)
  expect tab.is_disabled("Choose Tobias") and not tab.is_disabled("Choose Mara")
}

test "a choice can be changed or taken back" {
  tab = open_tab("/")
  stay_up(tab)
  spend(tab, ["Choose Mara", "Choose Bram"])
  expect tab.is_visible("Wake Bram") and tab.count(css(".candidate[aria-pressed=true]")) == 1
  spend(tab, ["Choose Bram", "Wake nobody tonight"])
  expect tab.count(css(".neighbor .badge")) == 0
}

test "midnight says which jobs were done, and how well you know each sleeper" {
  tab = open_tab("/")
  spend(tab, ["Bakery", "Take the loaf", "Boatyard"])
  give(tab, "loaf", "Bram")
  spend(tab, ["Chapel"; 6])
  tab.click("Ring the bell at midnight")
  expect tab.texts(css(".outcomes span"))
    == ["The lamp stays dark.", "The bell rings twelve.", "The tide gate stays shut."]
  expect tab.texts(css("#about-agnes small")) == ["2 of 9 whereabouts known"]
  expect tab.texts(css("#about-tobias small")) == ["0 of 9 whereabouts known"]
}

test "Tuesday can still begin again when the whole town is awake" {
  tab = open_tab("/")
  for name in ["Mara", "Ines", "Felix", "Tobias", "Agnes", "Pip", "Bram"] { wake(tab, name) }
  stay_up(tab)
  expect tab.is_visible("There's nobody left to wake.")
  tab.click("Begin Tuesday again")
  expect tab.texts(css(".dial p")) == ["Tuesday no. 9, 6 am"]
}

test "midnight credits the helpers' jobs, even if yours is left undone" {
  tab = open_game(third_day_at_eight)
  spend(tab, ["Lighthouse"])
  expect tab.texts(css("[data-person=ines] .doing"))
    == ["Ines has come to light the lamp, as promised."]
  tab.click("Wait for midnight")
  expect tab.texts(css(".outcomes span"))
    == ["The lamp blazes out.", "The bell is silent.", "The tide gate groans open."]
}
