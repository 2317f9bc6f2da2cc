import test_tabs { BrowserTab, css, open_tab }
import ../helpers/page { ask_to, give, spend, wake }

with test_tabs

test "a helper answers from their own memory, which changes when you compare notes" {
  tab = open_tab("/")
  spend(tab, ["Lighthouse", "Quay"])
  wake(tab, "Pip")
  tab.click("Ask Pip a favor")
  expect tab.texts(css("button.choice q")) == [
    "I don't know where to get the lamp oil, so I'd have to search.",
    "Bram wants a loaf for it. I remember the loaf at the bakery at 10 am.",
    "I know where the gate crank is hidden on the beach.",
  ]
  spend(tab, ["Never mind", "Compare notes with Pip", "Ask Pip a favor"])
  expect tab.texts(css("button[data-station=lamp] q"))
    == ["I remember the lamp oil on the quay at 10 am."]
}

test "the plan shows a promise until it's replaced, or the day ends" {
  tab = open_tab("/")
  wake(tab, "Ines")
  ask_to(tab, "Ines", "lamp")
  expect tab.texts(css(".plan small")) == [
    "Ines promised",
    "Get the bell clapper to the chapel",
    "Get the gate crank to the tide mill",
  ]
  tab.click("Ask for the lamp oil")
  expect tab.texts(css(".covered small")) == ["Ines promised, but you have the lamp oil"]
  ask_to(tab, "Ines", "lamp")
  expect tab.has_text(css("[data-person=ines] q"), "You'd have to give me the lamp oil.")
  ask_to(tab, "Ines", "gate")
  expect tab.texts(css(".covered small"))
    == ["You have the lamp oil. Be at the lighthouse at 10 pm", "Ines promised"]
  wake(tab, "Mara")
  expect tab.count(css(".covered")) == 0
}

test "the plan names everyone who has promised the same job" {
  tab = open_tab("/")
  for name in ["Ines", "Pip"] { wake(tab, name) }
  for name in ["Ines", "Pip"] { ask_to(tab, name, "lamp") }
  expect tab.texts(css(".covered b")) == ["Light the lamp at midnight"]
  expect tab.texts(css(".covered small")) == ["Ines and Pip promised"]
  tab.click("Ask for the lamp oil")
  expect tab.texts(css(".covered small")) == ["Ines and Pip promised, but you have the lamp oil"]
}

test "going back to an earlier promise, or taking a gift back, is the last thing that's told" {
  tab = open_tab("/")
  wake(tab, "Ines")
  for station in ["lamp", "gate", "lamp"] { ask_to(tab, "Ines", station) }
  expect tab.texts(css(".happenings li")).last() == "Ines promises to light the lamp at midnight."
  tab.click("Ask for the lamp oil")
  give(tab, "lamp oil", "Ines")
  tab.click("Ask for the lamp oil")
  expect tab.texts(css(".happenings li")).last() == "Ines gives you the lamp oil."
  expect not tab.is_visible("Thank you. I'll keep it safe.")
}

test "a delivery needs a recipient, and one that's left half filled promises nothing" {
  tab = open_tab("/")
  wake(tab, "Ines")
  tab.click("Ask Ines a favor")
  expect tab.is_disabled("Ask")
  tab.type("Who to take it to", "Tobias")
  tab.press("escape")
  expect tab.count(css("dialog")) == 0 and tab.count(css(".happenings li")) == 0
  tab.click("Ask Ines a favor")
  tab.type("Who to take it to", "Tobias")
  tab.click("Ask")
  expect tab.texts(css(".happenings li")) == ["Ines promises to take the lamp oil to Tobias."]
}

test "someone who has come to prefer the loop can't be asked" {
  tab = open_tab("/")
  wake(tab, "Pip")
  expect tab.is_visible("Ask Pip a favor")
  wake(tab, "Ines")
  expect tab.texts(css("[data-person=pip] .badge")) == ["Prefers the loop"]
  expect not tab.is_visible("Ask Pip a favor") and not tab.is_visible("Compare notes with Pip")
  tab.click("Talk with Pip")
  expect tab.has_text(css("q"), "Nine is fine.")
}

test "someone who prefers the loop leaves an empty chair, until they're won back" {
  tab = open_tab("/")
  spend(tab, ["Post office", "Take the spyglass"])
  give(tab, "spyglass", "Tobias")
  spend(tab, ["Post office"; 5])
  wake(tab, "Tobias")
  expect tab.texts(css(".empty-chair")) == ["Tobias's chair is empty. Tobias prefers the loop."]

  spend(tab, ["Post office"])
  expect tab.texts(css("[data-person=tobias] .doing"))
    == ["Tobias came for the spyglass, for private reasons. It's a memory from Tuesday no. 1."]
  tab.click("Uncover the letter")
  give(tab, "letter", "Tobias")
  expect tab.is_visible("Ask Tobias a favor")
  wake(tab, "Mara")
  expect tab.count(css(".empty-chair")) == 0
}

test "the oil only reaches the quay if Ines is asked to go through her old routine" {
  tab = open_tab("/")
  wake(tab, "Ines")
  expect tab.texts(css("[data-person=ines] .tags .thing")) == ["lamp oil"]
  is_asked = each(false, true)
  if is_asked {
    tab.click("Ask Ines a favor")
    tab.click(css("button.usual"))
  }

  spend(tab, ["Quay", "Quay"])
  expect tab.is_visible("Take the lamp oil") == is_asked
}

test "a helper who has heard two of a sleeper's plans delivers by the last one" {
  tab = open_tab("/")
  wake(tab, "Agnes")
  tab.click("Ask Agnes a favor")
  tab.click(css("button.usual"))
  spend(tab, ["Talk with Pip", "Bakery", "Take the loaf", "Bakery", "Talk with Pip", "Inn"])
  tab.click("Compare notes with Agnes")
  give(tab, "loaf", "Agnes")
  tab.click("Ask Agnes a favor")
  tab.type("What to take", "loaf")
  tab.type("Who to take it to", "Pip")
  spend(tab, ["Ask", "Inn"])
  expect tab.texts(css(".dial p")) == ["Tuesday no. 2, 2 pm"]
  expect tab.texts(css("[data-person=agnes] .happenings li")) == ["Agnes gives Pip the loaf."]
}

// Yesterday Pip found no loaf at 10 am, and today he has just watched Mara set it out.
fn meet_pip_by_the_loaf() -> BrowserTab {
  tab = open_tab("/")
  spend(tab, ["Bakery", "Take the loaf"])
  wake(tab, "Pip")
  tab.click("Bakery")
  tab
}

fn send_the_loaf_to_bram(tab: BrowserTab) {
  tab.click("Ask Pip a favor")
  tab.type("What to take", "loaf")
  tab.type("Who to take it to", "Bram")
  tab.click("Ask")
}

test "a helper knows where to get a thing that's lying in front of them, and gets it" {
  tab = meet_pip_by_the_loaf()
  send_the_loaf_to_bram(tab)
  expect tab.texts(css("#neighbor-pip q")) == [
    "I remember the loaf at the bakery at 8 am. I may have something of my own to see to first.",
  ]
  tab.click("Bakery")
  expect tab.texts(css("#neighbor-pip .happenings li")) == ["Pip takes the loaf."]
}

test "a helper who has watched you take a thing asks you for it" {
  tab = meet_pip_by_the_loaf()
  tab.click("Take the loaf")
  send_the_loaf_to_bram(tab)
  expect tab.has_text(css("#neighbor-pip q"), "You'd have to give me the loaf.")
}
