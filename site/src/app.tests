import test_tabs { css, open_tab, wait }
import ./helpers/games { quickest_ending }
import ./helpers/page { give, open_game, stay_up, wake }

with test_tabs

test "going somewhere takes two hours, until there are none left" {
  tab = open_tab("/")
  expect tab.texts(css(".dial p")) == ["Tuesday no. 1, 6 am"]
  tab.click("Bakery")
  expect tab.texts(css(".dial p")) == ["Tuesday no. 1, 8 am"]
  for _ in 0..7 { tab.click("Quay") }
  expect tab.texts(css(".dial p")) == ["Tuesday no. 1, 10 pm"]
  expect tab.is_disabled("Bakery")
}

test "the map only draws the people who are with you" {
  tab = open_tab("/")
  tab.click("Bakery")
  expect tab.count(css(".figure")) == 3
  for name in ["you", "mara", "agnes"] { expect tab.count(css(".figure[data-person={name}]")) == 1 }
}

test "a sleeper tells you their day, and the map then expects them" {
  tab = open_tab("/")
  expect tab.count(css(".guess")) == 0
  tab.click("Talk with Felix")
  expect tab.has_text(css("[data-person=felix] q"), "I left my fiddle in the chapel")
  expect tab.count(css(".guess")) == 1
  expect tab.count(css("[data-place=post] .guess[data-person=felix]")) == 1
  tab.click("Post office")
  expect tab.texts(css(".doing"))
    == ["Felix sorts the mail.", "Tobias asks whether there's anything for him."]
  expect tab.count(css("q")) == 0
  expect tab.count(css("[data-place=yard] .guess[data-person=felix]")) == 1
}

test "a loaf buys the clapper, and sends Bram off his routine" {
  tab = open_tab("/")
  tab.click("Bakery")
  tab.click("Take the loaf")
  expect tab.texts(css(".happenings li")) == ["Mara sets out the loaf.", "You take the loaf."]
  expect not tab.is_visible("Take the loaf")
  tab.click("Boatyard")
  expect not tab.is_visible("Off routine")
  give(tab, "loaf", "Bram")
  expect tab.texts(css(".pockets .thing")) == ["bell clapper"]
  tab.click("Quay")
  expect tab.texts(css("[data-person=bram] .badge")) == ["Off routine"]
}

test "a gift that isn't wanted stays in your pocket" {
  tab = open_tab("/")
  tab.click("Take the novel")
  give(tab, "novel", "Pip")
  expect tab.texts(css("q")) == ["That's kind, but I've no use for it."]
  expect tab.texts(css(".pockets .thing")) == ["novel"]
}

test "what happens is told beside whoever it happens to, and only once" {
  tab = open_tab("/")
  tab.click("Talk with Pip")
  tab.click("Talk with Pip")
  expect tab.texts(css("[data-person=pip] .happenings li"))
    == ["You note Pip's plans in your timetable."]
  expect tab.count(css("[data-person=felix] .happenings li")) == 0
}

test "the help opens and closes without costing any time" {
  tab = open_tab("/")
  tab.click("How to play")
  expect tab.is_visible("Sleepers are clockwork") and tab.is_visible("Hear their story")
  tab.click("Back to Tuesday")
  expect not tab.is_visible("Sleepers are clockwork")
  expect tab.texts(css(".dial p")) == ["Tuesday no. 1, 6 am"]
}

test "the page fits a phone" {
  tab = open_tab("/")
  tab.resize(360, 740)
  tab.click("Talk with Felix")
  expect not tab.overflows_horizontally(css("html"))
  stay_up(tab)
  expect not tab.overflows_horizontally(css("html"))
}

test "random clicking and reloading breaks nothing" {
  set_time_limit(120s)
  tab = open_tab("/")
  wake(tab, "Ines")
  if each(false, true) { stay_up(tab) }
  tab.run_random_steps(60)
}

// The twenty starts take in the first morning, a midnight, breakfast with two helpers and
// Wednesday.
test "random clicking breaks nothing, from anywhere on the way to the ending" {
  set_time_limit(120s)
  tab = open_game(quickest_ending[..each(0..20) * quickest_ending.size / 19])
  tab.run_random_steps(40)
}

test "in a crowd, an answer is scrolled into view" {
  tab = open_tab("/")
  tab.resize(1200, 800)
  for name in ["Talk with Felix", "Talk with Pip"] { tab.click(name) }
  wait(1s)
  (answer, panel) =
    (tab.bounding_box(css("#neighbor-pip")), tab.bounding_box(css(".scene .scroll")))
  expect answer.y + answer.height <= panel.y + panel.height + 1.0
}
