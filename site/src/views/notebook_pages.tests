import test_tabs { css, open_tab }
import ../helpers/page { sleep_on_it, spend, wake }

with test_tabs

test "a person's wish and need are only written down once you've talked" {
  tab = open_tab("/")
  spend(tab, ["People", "Talk with Pip"])
  expect tab.texts(css(".profile[data-person=felix] p")) == ["You haven't talked yet."]
  expect tab.has_text(css(".profile[data-person=pip]"), "His kite, at the lighthouse at 2 pm.")
  expect tab.has_text(css(".profile[data-person=pip]"), "A birthday cake, in his own hands.")
  wake(tab, "Pip")
  expect tab.texts(css(".profile .badge"))
    == ["Sleeper", "Sleeper", "Sleeper", "Sleeper", "Sleeper", "Remembers", "Sleeper"]
}

test "things are listed with your best clue, and with whoever had them today" {
  tab = open_tab("/")
  tab.click("Things")
  expect tab.texts(css(".whereabouts h3")) == ["lamp oil", "bell clapper", "gate crank", "novel"]
  spend(tab, ["Boatyard", "Quay", "Quay", "Beach", "Take the gate crank"])
  expect tab.texts(css("[data-thing=oil] p"))
    == ["Ines set it out on the quay at 10 am.", "Last seen today with Felix."]
  expect tab.texts(css("[data-thing=clapper] p")).first() == "Bram offered it in return for a loaf."
  expect tab.texts(css("[data-thing=crank] p"))
    == ["Hidden on the beach. You can uncover it at any hour.", "It's in your pocket."]
  wake(tab, "Mara")
  expect tab.count(css("[data-thing=crank] .today")) == 0
  spend(tab, ["Beach", "Uncover the gate crank"])
  expect tab.texts(css("[data-thing=crank] .today")) == ["It's in your pocket."]
}

test "once Bram has named his price, the loaf is listed, and a helper can be sent for it" {
  tab = open_tab("/")
  spend(tab, ["Boatyard", "Things"])
  expect tab.texts(css("[data-thing=loaf] p")) == ["You've only heard of it."]
  wake(tab, "Ines")
  tab.click("Ask Ines a favor")
  tab.type("What to take", "loaf")
  tab.type("Who to take it to", "Bram")
  tab.click("Ask")
  expect tab.texts(css(".happenings li")) == ["Ines promises to take the loaf to Bram."]
}

test "the journal keeps every Tuesday" {
  tab = open_tab("/")
  spend(tab, ["Journal", "Tide mill", "Take the kite", "Chapel", "Chapel"])
  first_day: List<Text> = [
    "You take the kite.",
    "Agnes turns out the vestry cupboard. Agnes uncovers the hiding place of the fiddle.",
    "Nobody else was there.",
  ]
  expect tab.texts(css(".journal p"))[1..] == first_day
  expect tab.is_disabled("Earlier") and tab.is_disabled("Later")
  wake(tab, "Mara")
  expect tab.texts(css(".journal b")) == ["6 am"]
  tab.click("Earlier")
  expect tab.texts(css(".journal p"))[1..4] == first_day
}

test "the journal keeps apart what you saw at the same hour of two Tuesdays" {
  tab = open_tab("/")
  spend(tab, ["Inn", "Inn", "Inn", "Beach"])
  sleep_on_it(tab)
  spend(tab, ["Inn", "Inn", "Inn", "Inn", "Journal"])
  expect tab.texts(css(".journal b")).last() == "2 pm"
  expect tab.texts(css(".journal p"))[4]
    == "Mara delivers rolls, and reads one page of a novel standing up."
  tab.click("Earlier")
  expect tab.texts(css(".journal p"))[4]
    == "Pip digs for pirate treasure. Pip uncovers the hiding place of the gate crank."
}
