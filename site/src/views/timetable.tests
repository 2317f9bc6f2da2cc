import test_tabs { BrowserTab, css, open_tab }
import ../helpers/page { give, sleep_on_it, spend, stay_up, wake }

with test_tabs

fn row(tab: BrowserTab, name: Str, part: Str) -> List<Text> {
  tab.texts(css(".slot[data-person={name}] {part}"))
}

test "the timetable starts with only what you can see, and fills in as you ask" {
  tab = open_tab("/")
  expect tab.texts(css(".slot .place")) == ["Inn", "Inn"]
  expect tab.texts(css(".hour-grid thead th"))
    == ["Resident", "6 am", "8 am", "10 am", "noon", "2 pm", "4 pm", "6 pm", "8 pm", "10 pm"]
  tab.click("Talk with Felix")
  expect row(tab, "felix", ".place") == [
    "Inn", "Post office", "Boatyard", "Quay", "Lighthouse", "Tide mill", "Post office",
    "Post office", "Inn",
  ]
  expect row(tab, "felix", ".told").size == 8
  tab.click("Post office")
  expect row(tab, "felix", ".told").size == 7
  expect tab.texts(css(".slot.now .place")) == ["Post office", "Post office"]
}

test "a detour that you see crosses out what you were told, and says why" {
  tab = open_tab("/")
  spend(tab, ["Talk with Felix", "Quay", "Quay", "Take the lamp oil", "Quay", "Boatyard"])
  cell = ".slot[data-person=felix][data-hour='4']"
  expect tab.texts(css("{cell} .place")) == ["Boatyard"]
    and tab.texts(css("{cell} del")) == ["Lighthouse"]
  expect tab.attribute(css("{cell} .place"), "data-tip")
    == "Seen on Tuesday no. 1, off routine. Felix asks who has walked off with the lighthouse's oil."
}

test "waking someone puts their row in doubt, and makes the next day less dependable" {
  tab = open_tab("/")
  tab.click("Talk with Felix")
  expect row(tab, "felix", ".doubtful").is_empty()
  wake(tab, "Felix")

  // There's no doubt about 6 am, since he's sitting in front of you.
  expect row(tab, "felix", ".doubtful").size == 8 and row(tab, "pip", ".doubtful").is_empty()
  stay_up(tab)
  expect tab.texts(css(".dependability small")) == ["0 woken", "1 woken"]

  // Felix strays for eight hours, and Tobias for four, which leaves 51 of the 63 entries.
  expect tab.texts(css(".dependability b")) == ["100%", "80%"]
  expect tab.attribute(css(".dependability li:last-child .bar"), "style")?.contains("80px") == true
}

// A cell's places, with each crossed-out one in brackets, and then its tip.
fn cell_of(tab: BrowserTab, name: Str, hour: Int) -> (List<Text>, Text?) {
  cell = ".slot[data-person={name}][data-hour='{hour}']"
  places = tab.texts(css("{cell} .place")) + tab.texts(css("{cell} del")).map(it => "({it})")
  (places, tab.attribute(css("{cell} [data-tip]"), "data-tip"))
}

// The places in someone's row, from noon on.
fn from_noon(tab: BrowserTab, name: Str) -> List<Text> {
  [3, 4, 5, 6, 7, 8].map(hour => cell_of(tab, name, hour).0.join(" "))
}

// The places on the map that show someone's face.
fn faces_of(tab: BrowserTab, name: Str) -> List<Text> {
  tab.texts(css(".signpost:has(.guess[data-person={name}]) .name"))
}

const upset_pip: List<Str> = ["Bakery", "Take the loaf", "Bakery", "Talk with Pip"]

const pip_with_no_loaf: List<Text> = [
  "Bakery (Inn)", "Inn (Beach)", "Beach", "Beach (Boatyard)", "Inn", "Inn",
]

const pip_with_his_loaf_back: List<Text> = [
  "Inn (Bakery)", "Beach (Inn)", "Beach", "Boatyard (Beach)", "Inn", "Inn",
]

test "a sleeper's new plan crosses out the old one, and stays if you ask again or reload" {
  tab = open_tab("/")
  tab.click("Talk with Pip")
  spend(tab, upset_pip)
  expect from_noon(tab, "pip") == pip_with_no_loaf and faces_of(tab, "pip") == ["Bakery"]
  tab.click("Talk with Pip")
  expect from_noon(tab, "pip") == pip_with_no_loaf and faces_of(tab, "pip") == ["Bakery"]
  tab.reload()
  expect from_noon(tab, "pip") == pip_with_no_loaf and faces_of(tab, "pip") == ["Bakery"]
}

test "a sleeper's return to their routine stands, whether or not you'd heard it before" {
  tab = open_tab("/")
  if each(true, false) { tab.click("Talk with Pip") }
  spend(tab, upset_pip)
  give(tab, "loaf", "Pip")
  tab.click("Talk with Pip")
  expect from_noon(tab, "pip") == pip_with_his_loaf_back and faces_of(tab, "pip") == ["Inn"]
  tab.click("Inn")
  expect tab.count(css(".neighbor[data-person=pip]")) == 1
}

test "a change of plan that you haven't been told of doesn't show, until you see it" {
  tab = open_tab("/")
  tab.click("Talk with Pip")
  spend(tab, upset_pip)
  give(tab, "loaf", "Pip")
  expect from_noon(tab, "pip") == pip_with_no_loaf
  tab.click("Inn")
  expect from_noon(tab, "pip")[0] == "Inn (Bakery)"
  expect tab.attribute(css(".slot[data-person=pip][data-hour='3'] .place"), "data-tip")
    == "Seen on Tuesday no. 1. Pip dries glasses, and drops hints about tomorrow."
}

test "a plan that a gift changes within the hour is crossed out" {
  tab = open_tab("/")
  spend(tab, ["Bakery", "Take the loaf", "Boatyard", "Talk with Bram"])
  give(tab, "loaf", "Bram")
  tab.click("Talk with Bram")
  expect from_noon(tab, "bram")[0] == "Quay (Boatyard)" and faces_of(tab, "bram") == ["Quay"]
}

test "Ines, with the posy and no Mara, tries the inn once, then the chapel, and gives up" {
  tab = open_tab("/")
  spend(tab, ["Chapel", "Take the posy", "Chapel", "Bakery"])
  give(tab, "posy", "Ines")
  spend(tab, ["Bakery", "Inn", "Talk with Ines"])
  expect from_noon(tab, "ines")[3..] == ["Chapel", "Inn", "Quay"]
  spend(tab, ["Chapel"])
  expect tab.has_text(css("#neighbor-ines .doing"), "has started to worry")
  spend(tab, ["Inn"])
  expect tab.texts(css("#neighbor-ines .doing")) == ["Ines plays dominoes badly."]
  expect tab.count(css("#neighbor-ines .badge")) == 0
  spend(tab, ["Quay"])
  expect tab.texts(css("#neighbor-ines .doing")) == ["Ines turns in aboard the ferry."]
}

test "a plan that you've seen fail is crossed out, until you hear a newer one" {
  tab = open_tab("/")
  spend(tab, ["Talk with Pip", "Bakery", "Take the loaf", "Quay", "Inn"])
  expect cell_of(tab, "pip", 3) == (["(Inn)"], "Not there on Tuesday no. 1.")
  expect cell_of(tab, "pip", 4) == (["Beach"], "Pip's plan on Tuesday no. 1.")
  spend(tab, ["Quay"; 5])
  sleep_on_it(tab)
  tab.click("Talk with Pip")
  expect cell_of(tab, "pip", 3) == (["Inn"], "Pip's plan on Tuesday no. 2.")
  expect tab.count(css(".slot[data-person=pip][data-hour='3'] .told")) == 1
}

test "the map doesn't send you back to a place that you found empty, and the tip has the last look" {
  tab = open_tab("/")
  spend(tab, ["Quay", "Talk with Ines"])
  wake(tab, "Ines")
  tab.click("Inn")
  expect faces_of(tab, "ines") == ["Quay"]
  for day in [2, 3] {
    tab.click("Quay")
    sleep_on_it(tab)
    expect cell_of(tab, "ines", 2) == (["(Quay)"], "Not there on Tuesday no. {day}.")
    tab.click("Inn")
    expect faces_of(tab, "ines").is_empty()
  }
}

test "a cell that you've found empty shows no older place beside it, and the key says why" {
  tab = open_tab("/")
  tab.click("Talk with Pip")
  spend(tab, upset_pip)
  give(tab, "loaf", "Pip")
  tab.click("Bakery")
  expect cell_of(tab, "pip", 3) == (["(Bakery)"], "Not there on Tuesday no. 1.")
  expect tab.texts(css(".key > span")).last()
    == "Crossed out alone if you looked, and they weren't there"
}

test "a tip says that a helper saw it, whether you heard their story or compared notes" {
  tab = open_tab("/")
  wake(tab, "Ines")
  tab.click(each("Hear their story: Ines", "Compare notes with Ines"))
  expect cell_of(tab, "mara", 3)
    == (
      ["Bakery"],
      "Seen by a helper on Tuesday no. 1. Mara keeps one bun back, and watches the door.",
    )
}
