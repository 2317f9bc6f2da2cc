// Hearing a story, and reading it.
import test_tabs { BrowserTab, css, wait }
import ../helpers/games { at_the_inn, idle_and_wake, idle_and_wake_nobody }
import ../helpers/page { give, hear, open_game, sleep_on_it, spend, stay_up }
import ../rules/cast { Person, Place }
import ../rules/game { Move }
import ../rules/step { Favor }

with test_tabs

const night: List<Move> = [:await_midnight, :begin_again(none)]

// You idle through the first Tuesday, wake this person, and ask the favor at 6 am on the second.
fn asking(person: Person, favor: Favor) -> List<Move> {
  idle_and_wake([person]) + [:ask_favor(person, favor)]
}

fn morning_after(person: Person, favor: Favor) -> List<Move> {
  asking(person, favor) + idle_and_wake_nobody
}

// You spend one hour of the first Tuesday away from the inn, and wake this person.
fn after_a_visit(place: Place, hour: Int, person: Person) -> List<Move> {
  at_the_inn(hour - 1)
    + [:go(place)]
    + at_the_inn(8 - hour)
    + [:await_midnight, :begin_again(person)]
}

fn says(tab: BrowserTab) -> List<Text> { tab.texts(css(".just-told q")) }

fn answer_after(moves: [Move], name: Str) -> List<Text> {
  tab = open_game(moves)
  expect says(tab).is_empty()
  hear(tab, name)
  says(tab)
}

const no_clapper = "Never saw the bell clapper. Went after a wish at 8 am and noon."

test "Ines says why she didn't ring the bell, and only that she did light the lamp" {
  expect answer_after(morning_after(:ines, :keep(:bell)), "Ines") == [no_clapper]
  expect answer_after(morning_after(:ines, :keep(:lamp)), "Ines") == ["Kept."]
}

test "a story takes no time, is saved, and stays on the card for that hour" {
  tab = open_game(morning_after(:ines, :keep(:bell)))
  hear(tab, "Ines")
  tab.reload()
  tab.click("Compare notes with Ines")
  expect tab.texts(css(".dial p")) == ["Tuesday no. 3, 6 am"] and says(tab) == [no_clapper]
  tab.click("Chapel")
  expect tab.is_visible("Hear their story: Ines") and says(tab).is_empty()
  sleep_on_it(tab)
  expect tab.is_visible("Hear their story: Ines") and tab.count(css(".just-told")) == 0
}

test "Agnes says where she last saw the oil, and the sleepers have no story" {
  tab = open_game(morning_after(:agnes, :keep(:lamp)))
  expect tab.count(css(".neighbor")) == 3
  expect tab.count(css("button", text: "Hear their story")) == 1
  hear(tab, "Agnes")
  expect says(tab) == ["Last saw the lamp oil with Tobias, at the lighthouse at 2 pm."]
}

test "Ines last saw the oil with you, if you took it from her at her station" {
  evening: List<Move> = [:go(:lighthouse), :ask_for(:oil, from: :ines)]
  expect answer_after(asking(:ines, :keep(:lamp)) + at_the_inn(7) + evening + night, "Ines") == [
    "Last saw the lamp oil with you, at the lighthouse at 10 pm. Went after a wish at 8 am, 10 am and noon.",
  ]
}

test "Mara last saw the letter lying at the post office, with no comma" {
  evening: List<Move> = [:talk(:tobias), :ask_favor(:mara, :bring(:letter, to: :felix))]
  second_day = at_the_inn(7) + evening + at_the_inn(1) + night
  expect answer_after(idle_and_wake([:mara]) + second_day + at_the_inn(1), "Mara")
    == ["Last saw the letter lying at the post office at 6 pm.", "The rest is my own business."]
}

test "a delivery is refused, kept or never made" {
  expect answer_after(morning_after(:ines, :bring(:oil, to: :bram)), "Ines")
    == ["Refused by Bram. Went after a wish at 8 am and noon."]
  expect answer_after(morning_after(:ines, :bring(:oil, to: :tobias)), "Ines") == ["Kept."]

  change_of_plan = at_the_inn(5) + [:ask_favor(:ines, :bring(:oil, to: :felix))] + at_the_inn(3)
  expect answer_after(asking(:ines, :keep(:bell)) + change_of_plan + night, "Ines")
    == ["Never found Felix."]
}

test "Mara warns you on her perfect day, and keeps the days after it to herself" {
  tab = open_game(asking(:mara, :keep(:lamp)) + at_the_inn(7))
  hear(tab, "Mara")
  expect says(tab) == ["I could stay in today forever."]
  sleep_on_it(tab)
  tab.click("Inn")
  expect tab.texts(css("#neighbor-mara .badge")) == ["Prefers the loop"]
  hear(tab, "Mara")
  expect says(tab) == [
    "Last saw the lamp oil with Tobias, at the inn at 8 pm. Went after a wish at 8 am and noon.",
    "The rest is my own business.",
  ]
  expect not tab.is_visible("Compare notes with Mara")
}

test "days later, Mara's card still has the verdict on her perfect day, and offers that day" {
  tab = open_game(morning_after(:mara, :keep(:lamp)) + idle_and_wake_nobody + at_the_inn(1))
  expect tab.texts(css(".dial p")) == ["Tuesday no. 4, 8 am"]
  hear(tab, "Mara")
  expect tab.texts(css("#neighbor-mara .just-told > *")) == [
    "Of Tuesday no. 2:",
    "Last saw the lamp oil with Tobias, at the inn at 8 pm. Went after a wish at 8 am and noon.",
    "The rest is my own business.",
    "Read Tuesday no. 2 in the Journal",
  ]
}

test "you can uncover the letter that Mara saw found, once you've heard her" {
  tab = open_game(morning_after(:mara, :keep(:lamp)) + at_the_inn(1))
  is_heard = each(false, true)
  if is_heard { hear(tab, "Mara") }
  tab.click("Post office")
  expect tab.is_visible("Uncover the letter") == is_heard
}

test "what Ines saw goes in your timetable, as told" {
  tab = open_game(morning_after(:ines, :keep(:bell)))
  cell = ".slot[data-person=mara][data-hour='3']"
  expect tab.texts(css("{cell} > *")).is_empty()
  hear(tab, "Ines")
  expect tab.texts(css("{cell} .place.told")) == ["Bakery"]
}

test "telling her story teaches Ines nothing" {
  tab = open_game(after_a_visit(:beach, 4, :ines))
  about_the_gate = css("button[data-station=gate] q")
  hear(tab, "Ines")
  tab.click("Ask Ines a favor")
  expect tab.texts(about_the_gate)
    == ["I don't know where to get the gate crank, so I'd have to search."]
  spend(tab, ["Never mind", "Compare notes with Ines", "Ask Ines a favor"])
  expect tab.texts(about_the_gate) == ["I know where the gate crank is hidden on the beach."]
}

// The Journal's open day: its heading, any verdict, and the place at each hour.
fn open_day(tab: BrowserTab) -> Text {
  (
    tab.texts(css("#journal-day, .day-verdict")) + [tab.texts(css(".journal .place")).join(", ")]
  ).join(" | ")
}

// Every day that the Journal has of whoever is chosen.
fn read_through(tab: BrowserTab) -> List<Text> {
  while not tab.is_disabled("Earlier") { tab.click("Earlier") }
  var days: List<Text> = [open_day(tab)]
  while not tab.is_disabled("Later") {
    tab.click("Later")
    days.push(open_day(tab))
  }

  days
}

fn days_of(tab: BrowserTab, name: Str) -> List<Text> {
  tab.click("Journal")
  tab.type("Whose days", "{name}'s days")
  read_through(tab)
}

fn hours(tab: BrowserTab) -> List<Text> { tab.texts(css(".journal p")) }

const days_of_ines: List<Text> = [
  "Tuesday no. 1 | Quay, Quay, Quay, Bakery, Boatyard, Quay, Chapel, Inn, Quay",
  "Tuesday no. 2 | {no_clapper} | Inn, Chapel, Tide mill, Bakery, Post office, Inn, Beach, Boatyard, Chapel",
  "Tuesday no. 3 | Inn",
]

test "the card opens the day in the Journal, where each hour says why, with whom and what happened" {
  tab = open_game(morning_after(:ines, :keep(:bell)))
  hear(tab, "Ines")
  tab.click("Read Tuesday no. 2 in the Journal: Ines")
  expect open_day(tab) == days_of_ines[1] and tab.is_focused(css("#journal-day"))
  expect hours(tab)[..4] == [
    "Ines comes to breakfast. You are there. Felix eats a kipper, and drums a reel on the table. Pip checks the calendar, and sighs loudly. Ines promises to ring the bell at midnight.",
    "Ines is chasing a wish. Nobody else was there. Ines takes the posy.",
    "Ines is doing you a favor. Nobody else was there. Ines finds no bell clapper here.",
    "Ines is chasing a wish. Mara keeps one bun back, and watches the door. Ines gives Mara the posy.",
  ]
  expect not tab.is_visible("That's as much as Ines has told you.")
  expect read_through(tab) == days_of_ines
  expect tab.is_visible("That's as much as Ines has told you.")
}

test "a story stops where it stopped, until you ask again" {
  tab = open_game(asking(:ines, :keep(:bell)) + at_the_inn(5))
  hear(tab, "Ines")
  expect says(tab).is_empty() and tab.is_visible("Read Tuesday no. 1 in the Journal: Ines")
  until_four: List<Text> = [
    days_of_ines[0],
    "Tuesday no. 2 | Inn, Chapel, Tide mill, Bakery, Post office, Inn",
  ]
  expect days_of(tab, "Ines") == until_four

  stay_up(tab)
  expect days_of(tab, "Ines") == until_four
  spend(tab, ["Wake nobody tonight", "Compare notes with Ines"])
  expect days_of(tab, "Ines") == until_four
  tab.reload()
  expect days_of(tab, "Ines") == until_four

  hear(tab, "Ines")
  expect says(tab) == [no_clapper] and read_through(tab) == days_of_ines
}

test "Mara's story ends with her perfect day" {
  tab = open_game(morning_after(:mara, :keep(:lamp)) + [:go(:inn), :hear_story(:mara)])
  expect days_of(tab, "Mara").size == 2 and tab.texts(css(".journal b")).last() == "10 pm"
}

test "Tobias tells the rest once he's ready" {
  tab = open_game(after_a_visit(:post, 6, :tobias) + idle_and_wake_nobody + [:go(:post)])
  hear(tab, "Tobias")
  expect says(tab) == ["The rest is my own business."]
  told = days_of(tab, "Tobias")
  expect told.size == 2 and tab.count(css(".day-verdict")) == 0

  tab.click("Uncover the letter")
  give(tab, "letter", "Tobias")
  expect says(tab).is_empty() and read_through(tab) == told
  hear(tab, "Tobias")
  expect read_through(tab) == told + ["Tuesday no. 3 | Lighthouse, Post office"]
}

test "what Ines was told never gets into her story" {
  tab = open_game(after_a_visit(:beach, 4, :ines) + [:hear_story(:ines), :talk(:ines)])
  hear(tab, "Ines")
  tab.click("Read Tuesday no. 1 in the Journal: Ines")
  expect open_day(tab) == days_of_ines[0]
  expect hours(tab)[4]
    == "Ines has come about the ferry's rudder. Bram has a rudder ready to be looked at."
  first_day = hours(tab)
  tab.click("Later")
  expect not (first_day + hours(tab)).any(words => words.contains("crank"))
}

test "the Journal offers only the stories that you've heard, and leaves your own days alone" {
  tab = open_game(idle_and_wake([:pip, :ines]) + [:talk(:pip)])
  tab.click("Journal")
  own_morning = hours(tab)
  expect not tab.is_visible("Whose days")
  hear(tab, "Ines")
  expect tab.texts(css(".notebook option")) == ["My own days", "Ines's days"]
  expect hours(tab) == own_morning

  // She was woken on the second night, so your first Tuesday gives way to the first of hers.
  spend(tab, ["Earlier", "Earlier"])
  tab.type("Whose days", "Ines's days")
  expect open_day(tab).starts_with("Tuesday no. 2 | Quay") and tab.is_disabled("Earlier")
  tab.type("Whose days", "My own days")
  expect open_day(tab).starts_with("Tuesday no. 2 | Inn") and read_through(tab).size == 3
}

test "the Journal goes back to your own today after another leaf, a night or a fresh start" {
  tab = open_game(morning_after(:ines, :keep(:bell)) + [:hear_story(:ines)])
  tab.click("Read Tuesday no. 2 in the Journal: Ines")
  (steps, today) = each<(List<Str>, Int)>(
    (["People", "Journal"], 3),
    (List.filled(8, "Inn") + ["Wait for midnight", "Wake nobody tonight"], 4),
    (["Start over", "Forget everything"], 1),
  )
  spend(tab, steps)
  expect open_day(tab) == "Tuesday no. {today} | Inn"
  expect tab.count(css(".story-end")) == 0 and tab.is_visible("Whose days") == (today > 1)
}

test "on a phone, a story fits, and the card's offer brings the Journal into view" {
  tab = open_game(morning_after(:mara, :keep(:lamp)) + [:go(:inn)])
  tab.resize(360, 740)
  hear(tab, "Mara")
  tab.click("Read Tuesday no. 2 in the Journal: Mara")
  wait(1s)
  verdict = tab.bounding_box(css(".day-verdict"))
  expect verdict.y >= 0.0 and verdict.y + verdict.height <= 740.0
  expect not tab.overflows_horizontally(css("html"))
}
