import test_tabs { BrowserTab, css, open_tab }
import ../helpers { spend, stay_up, wake }

with test_tabs

fn row(tab: BrowserTab, name: Str, part: Str) -> List<Text> {
  tab.texts(css(".slot[data-person={name}] {part}"))
}

test "the timetable starts with only what you can see, and fills in as you ask" {
  tab = open_tab("/")
  expect tab.texts(css(".slot .place")) == ["Inn", "Inn"]
  expect tab.texts(css(".hour-grid thead th"))
    == ["Resident", "6 am", "8 am", "10 am", "noon", "2 pm", "4 pm", "6 pm", "8 pm", "10 pm"]
  tab.click("Talk with Felix")
  expect row(tab, "felix", ".place") == [
    "Inn", "Post office", "Boatyard", "Quay", "Lighthouse", "Tide mill", "Post office",
    "Post office", "Inn",
  ]
  expect row(tab, "felix", ".told").size == 8
  tab.click("Post office")
  expect row(tab, "felix", ".told").size == 7
  expect tab.texts(css(".slot.now .place")) == ["Post office", "Post office"]
}

test "a detour that you see crosses out what you were told, and says why" {
  tab = open_tab("/")
  spend(tab, ["Talk with Felix", "Quay", "Quay", "Take the lamp oil", "Quay", "Boatyard"])
  cell = ".slot[data-person=felix][data-hour='4']"
  expect tab.texts(css("{cell} .place")) == ["Boatyard"]
    and tab.texts(css("{cell} del")) == ["Lighthouse"]
  expect tab.attribute(css("{cell} .place"), "data-tip")
    == "Seen on Tuesday no. 1, off routine. Felix asks who has walked off with the lighthouse's oil."
}

test "waking someone puts their row in doubt, and makes the next day less dependable" {
  tab = open_tab("/")
  tab.click("Talk with Felix")
  expect row(tab, "felix", ".doubtful").is_empty()
  wake(tab, "Felix")

  // There's no doubt about 6 am, since he's sitting in front of you.
  expect row(tab, "felix", ".doubtful").size == 8 and row(tab, "pip", ".doubtful").is_empty()
  stay_up(tab)
  expect tab.texts(css(".dependability small")) == ["0 woken", "1 woken"]

  // Felix strays for eight hours, and Tobias for four, which leaves 51 of the 63 entries.
  expect tab.texts(css(".dependability b")) == ["100%", "80%"]
  expect tab.attribute(css(".dependability li:last-child .bar"), "style")?.contains("80px") == true
}
