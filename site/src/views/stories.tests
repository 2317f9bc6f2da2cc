// Hearing a story, and reading it.
import test_tabs { BrowserTab, css }
import ../helpers { give, hear, open_game, spend, stay_up }
import ../rules/cast { Person, Place }
import ../rules/game { Move, idle_day }
import ../rules/step { Favor }

with test_tabs

fn at_the_inn(hours: Int) -> List<Move> { List.filled(hours, Move.go(:inn)) }

const night: List<Move> = [:await_midnight, :begin_again(none)]

// You idle through the first Tuesday, wake this person, and ask the favor at 6 am on the second.
fn asking(person: Person, favor: Favor) -> List<Move> {
  idle_day + [:begin_again(person), :ask_favor(person, favor)]
}

fn morning_after(person: Person, favor: Favor) -> List<Move> {
  asking(person, favor) + at_the_inn(8) + night
}

// You spend one hour of the first Tuesday away from the inn, and wake this person.
fn after_a_visit(place: Place, hour: Int, person: Person) -> List<Move> {
  at_the_inn(hour - 1)
    + [:go(place)]
    + at_the_inn(8 - hour)
    + [:await_midnight, :begin_again(person)]
}

fn says(tab: BrowserTab) -> List<Text> { tab.texts(css(".just-told q")) }

fn answer_after(moves: [Move], name: Str) -> List<Text> {
  tab = open_game(moves)
  expect says(tab).is_empty()
  hear(tab, name)
  says(tab)
}

const no_clapper = "Never saw the bell clapper. Went after a wish at 8 am and noon."

test "Ines says why she didn't ring the bell, and only that she did light the lamp" {
  expect answer_after(morning_after(:ines, :keep(:bell)), "Ines") == [no_clapper]
  expect answer_after(morning_after(:ines, :keep(:lamp)), "Ines") == ["Kept."]
}

test "a story takes no time, is saved, and stays on the card for that hour" {
  tab = open_game(morning_after(:ines, :keep(:bell)))
  hear(tab, "Ines")
  tab.reload()
  tab.click("Compare notes with Ines")
  expect tab.texts(css(".dial p")) == ["Tuesday no. 3, 6 am"] and says(tab) == [no_clapper]
  tab.click("Chapel")
  expect tab.is_visible("Hear their story: Ines") and says(tab).is_empty()
}

test "Agnes says where she last saw the oil, and the sleepers have no story" {
  tab = open_game(morning_after(:agnes, :keep(:lamp)))
  expect tab.count(css(".neighbor")) == 3
  expect tab.count(css("button", text: "Hear their story")) == 1
  hear(tab, "Agnes")
  expect says(tab) == ["Last saw the lamp oil with Tobias, at the lighthouse at 2 pm."]
}

test "Ines last saw the oil with you, if you took it from her at her post" {
  evening: List<Move> = [:go(:lighthouse), :ask_for(:oil, from: :ines)]
  expect answer_after(asking(:ines, :keep(:lamp)) + at_the_inn(7) + evening + night, "Ines") == [
    "Last saw the lamp oil with you, at the lighthouse at 10 pm. Went after a wish at 8 am, 10 am and noon.",
  ]
}

test "a delivery is refused, kept or never made" {
  expect answer_after(morning_after(:ines, :bring(:oil, to: :bram)), "Ines")
    == ["Refused by Bram. Went after a wish at 8 am and noon."]
  expect answer_after(morning_after(:ines, :bring(:oil, to: :tobias)), "Ines") == ["Kept."]

  change_of_plan = at_the_inn(5) + [:ask_favor(:ines, :bring(:oil, to: :felix))] + at_the_inn(3)
  expect answer_after(asking(:ines, :keep(:bell)) + change_of_plan + night, "Ines")
    == ["Never found Felix."]
}

test "Mara warns you on her perfect day, and keeps the days after it to herself" {
  tab = open_game(asking(:mara, :keep(:lamp)) + at_the_inn(7))
  hear(tab, "Mara")
  expect says(tab) == ["I could stay in today forever."]
  stay_up(tab)
  spend(tab, ["Wake nobody tonight", "Inn"])
  expect tab.texts(css("#neighbor-mara .badge")) == ["Prefers the loop"]
  hear(tab, "Mara")
  expect says(tab) == [
    "Last saw the lamp oil with Tobias, at the inn at 8 pm. Went after a wish at 8 am and noon.",
    "The rest is my own business.",
  ]
  expect not tab.is_visible("Compare notes with Mara")
}

test "you can uncover the letter that Mara saw found, once you've heard her" {
  tab = open_game(morning_after(:mara, :keep(:lamp)) + at_the_inn(1))
  is_heard = each(false, true)
  if is_heard { hear(tab, "Mara") }
  tab.click("Post office")
  expect tab.is_visible("Uncover the letter") == is_heard
}

test "what Ines saw goes in your timetable, as told" {
  tab = open_game(morning_after(:ines, :keep(:bell)))
  cell = ".slot[data-person=mara][data-hour='3']"
  expect tab.texts(css("{cell} > *")).is_empty()
  hear(tab, "Ines")
  expect tab.texts(css("{cell} .place.told")) == ["Bakery"]
}

test "telling her story teaches Ines nothing" {
  tab = open_game(after_a_visit(:beach, 4, :ines))
  about_the_gate = css("button[data-station=gate] q")
  hear(tab, "Ines")
  tab.click("Ask Ines a favor")
  expect tab.texts(about_the_gate)
    == ["I don't know where to get the gate crank, so I'd have to search."]
  spend(tab, ["Never mind", "Compare notes with Ines", "Ask Ines a favor"])
  expect tab.texts(about_the_gate) == ["I know where the gate crank is hidden on the beach."]
}
