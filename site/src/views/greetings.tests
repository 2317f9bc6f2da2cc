// Talking with someone again.
import test_tabs { BrowserTab, css, open_tab, wait }
import ../helpers/games { idle_and_wake }
import ../helpers/page { ask_to, give, hear, open_game, sleep_on_it, spend, wake }
import ../rules/cast { Person }
import ../words/speech

with test_tabs

const no_change = "As I told you, nothing's changed."

// What's said on their card, from the top down, apart from a story.
fn says(tab: BrowserTab, person: Person) -> List<Text> {
  tab.texts(css("#neighbor-{person.name} q:not(.verdict):not(.remark)"))
}

fn talk(tab: BrowserTab, person: Person) -> List<Text> {
  tab.click("Talk with {person.title}")
  says(tab, person)
}

fn compare_notes(tab: BrowserTab, person: Person) -> List<Text> {
  tab.click("Compare notes with {person.title}")
  says(tab, person)
}

fn usual(person: Person) -> Text { speech.talk(person, :asleep) }

test "Felix says that nothing's changed, until he forgets your talks at midnight" {
  tab = open_tab("/")
  expect talk(tab, :felix) == [usual(:felix)]
  expect talk(tab, :felix) == [no_change, usual(:felix)]
  expect talk(tab, :pip) == [usual(:pip)] and says(tab, :felix) == [no_change, usual(:felix)]
  tab.click("Post office")
  expect says(tab, :felix).is_empty()
  expect talk(tab, :felix) == [no_change, usual(:felix)]
  sleep_on_it(tab)
  expect talk(tab, :felix) == [usual(:felix)]
}

test "turning down a gift replaces all that Pip said, until you talk again" {
  tab = open_tab("/")
  spend(tab, ["Take the novel", "Talk with Pip"])
  expect talk(tab, :pip) == [no_change, usual(:pip)]
  give(tab, "novel", "Pip")
  expect says(tab, :pip) == ["That's kind, but I've no use for it."]
  expect talk(tab, :pip) == [no_change, usual(:pip)]
}

const rob_felix: List<Str> = ["Talk with Felix", "Post office", "Quay", "Take the lamp oil", "Quay"]

test "Felix changes his plan when the oil is gone, and again when he gets it" {
  tab = open_tab("/")
  spend(tab, rob_felix)
  to_the_yard: List<Text> = ["Change of plan. I'll be at the boatyard at 2 pm.", usual(:felix)]
  expect talk(tab, :felix) == to_the_yard
  expect tab.texts(css(".slot[data-person=felix][data-hour='4'] .place")) == ["Boatyard"]
  tab.reload()
  expect says(tab, :felix) == to_the_yard
  expect talk(tab, :felix) == [no_change, usual(:felix)]
  give(tab, "lamp oil", "Felix")
  expect says(tab, :felix) == ["There it is! I've never lost a parcel yet."]
  expect talk(tab, :felix) == ["Change of plan. I'll be at the lighthouse at 2 pm.", usual(:felix)]
  expect tab.texts(css(".slot[data-person=felix][data-hour='4'] .place")) == ["Lighthouse"]
}

const rob_pip: List<Str> = ["Talk with Pip", "Bakery", "Take the loaf", "Bakery"]

test "Pip names the earliest hour that differs" {
  tab = open_tab("/")
  spend(tab, rob_pip)
  expect talk(tab, :pip) == ["Change of plan. I'll be at the bakery at noon.", usual(:pip)]
}

test "a detour that's over is no change, and at 10 pm there's nothing ahead" {
  tab = open_tab("/")
  spend(tab, rob_pip + List.filled(5, "Inn"))
  expect tab.texts(css(".dial p")) == ["Tuesday no. 1, 8 pm"]
  expect talk(tab, :pip) == [no_change, usual(:pip)]
  tab.click("Inn")
  expect talk(tab, :pip) == [usual(:pip)]
}

test "Mara makes time for the novel" {
  tab = open_tab("/")
  spend(tab, ["Take the novel", "Bakery", "Talk with Mara"])
  give(tab, "novel", "Mara")
  expect talk(tab, :mara) == ["Change of plan. I'll be on the beach at noon.", usual(:mara)]
}

test "Ines says when you last talked, which no story, favor or gift alters, and no Journal has" {
  tab = open_tab("/")
  spend(tab, List.filled(7, "Inn") + ["Talk with Ines"])
  wake(tab, "Ines")
  words: Text = speech.talk(:ines, :restless)
  expect compare_notes(tab, :ines) == ["We last talked at 8 pm on Tuesday no. 1.", words]
  expect compare_notes(tab, :ines) == ["We last talked at 6 am.", words]
  sleep_on_it(tab)
  hear(tab, "Ines")
  ask_to(tab, "Ines", "lamp")
  if each(false, true) {
    tab.click("Take the novel")
    give(tab, "novel", "Ines")
  }

  // She took Mara the posy yesterday, so she's ready by now.
  answer: List<Text> = ["We last talked at 6 am on Tuesday no. 2.", speech.talk(:ines, :ready)]
  expect compare_notes(tab, :ines) == answer

  // A story leaves her words on the card, and a promise replaces them.
  hear(tab, "Ines")
  expect says(tab, :ines) == answer
  ask_to(tab, "Ines", "bell")
  expect says(tab, :ines).size == 1 and tab.count(css(".greeting")) == 0

  tab.click("Journal")
  for whose in ["My own days", "Ines's days"] {
    tab.type("Whose days", whose)
    while not tab.is_disabled("Later") { tab.click("Later") }
    for day in reverse 1..=3 {
      page = tab.texts(css(".notebook")).join(" ")
      expect page.contains("Tuesday no. {day}") and not page.contains("last talked")
      if day > 1 { tab.click("Earlier") }
    }
  }
}

test "Mara says when you last talked once she prefers the loop, but won't compare notes" {
  tab = open_game(idle_and_wake([:mara]))
  expect compare_notes(tab, :mara) == [speech.talk(:mara, :restless)]
  sleep_on_it(tab)
  tab.click("Inn")
  expect talk(tab, :mara)
    == ["We last talked at 6 am on Tuesday no. 2.", speech.talk(:mara, :prefers_the_loop)]
  expect tab.is_visible("Mara won't compare notes, or do you any favors.")
  expect not tab.is_visible("Compare notes with Mara")
}

test "on a phone, the line is on the screen, above the usual words" {
  tab = open_tab("/")
  tab.resize(360, 740)
  spend(tab, rob_felix + ["Talk with Felix"])
  wait(1s)
  line = tab.bounding_box(css("#neighbor-felix .greeting"))
  words = tab.bounding_box(css("#neighbor-felix q:not(.greeting)"))
  expect line.y >= 0.0 and line.y + line.height <= words.y and words.y + words.height <= 740.0
  expect not tab.overflows_horizontally(css("html"))
}
