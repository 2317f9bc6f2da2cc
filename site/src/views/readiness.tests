// Who the page says is ready for Wednesday.
import test_tabs { BrowserTab, css, open_tab }
import ../helpers/games { idle_and_wake, walk }
import ../helpers/page { ask_to, give, open_game, sleep_on_it, spend, stay_up, wake }
import ../rules/cast { Person, residents }
import ../rules/ending { fate }
import ../rules/game { Game, Move, replay }

with test_tabs

fn badge_in_people(tab: BrowserTab, name: Str) -> List<Text> {
  tab.click("People")
  tab.texts(css(".profile[data-person={name}] .badge"))
}

test "Bram is ready from the hour when he digs out the tin, and the ending counts him" {
  tab = open_game(idle_and_wake([:ines, :bram]))
  ask_to(tab, "Ines", "lamp")
  ask_to(tab, "Bram", "bell")
  tab.click("Inn")
  expect badge_in_people(tab, "bram") == ["Remembers"]
  tab.click("Inn")
  expect badge_in_people(tab, "bram") == ["Ready for Wednesday"]
  spend(tab, ["Inn", "Beach", "Take the gate crank", "Inn", "Inn", "Inn", "Tide mill"])
  tab.click("Open the tide gate at midnight")
  expect tab.texts(css(".score")) == ["3 of 7 were ready for it."]
  expect tab.texts(css(".fate[data-person=bram] .badge")) == ["Ready, and remembers"]
}

test "once Bram has dug out the tin, a day's fishing doesn't make him prefer the loop" {
  tab = open_game(idle_and_wake([:ines, :bram]))
  sleep_on_it(tab)
  expect tab.texts(css("#neighbor-bram .badge")) == ["Ready for Wednesday"]
  ask_to(tab, "Bram", "bell")
  expect tab.is_visible("Bram promises to ring the bell at midnight.")
}

test "Tobias is ready once he has taken the letter himself" {
  tab = open_tab("/")
  spend(tab, ["Inn", "Inn", "Inn", "Beach", "Inn", "Post office"])
  wake(tab, "Ines")
  wake(tab, "Tobias")
  tab.click("Compare notes with Tobias")
  ask_to(tab, "Tobias", "gate")
  ask_to(tab, "Ines", "lamp")
  spend(tab, ["Bakery", "Take the loaf", "Boatyard"])
  give(tab, "loaf", "Bram")
  expect badge_in_people(tab, "tobias") == ["Remembers"]
  tab.click("Inn")
  expect badge_in_people(tab, "tobias") == ["Ready for Wednesday"]
  spend(tab, ["Inn", "Inn", "Inn", "Inn", "Chapel", "Ring the bell at midnight"])
  expect tab.texts(css(".score")) == ["3 of 7 were ready for it."]
  expect tab.texts(css(".fate[data-person=tobias] .badge")) == ["Ready, and remembers"]
}

const ready_sleeper = "Sleeper, ready today"

fn give_pip_the_cake() -> BrowserTab {
  tab = open_tab("/")
  spend(tab, ["Inn", "Inn", "Inn", "Inn", "Bakery", "Take the birthday cake", "Boatyard"])
  expect badge_in_people(tab, "pip") == ["Sleeper"] and tab.count(css(".neighbor .badge")) == 0
  give(tab, "birthday cake", "Pip")
  tab
}

test "a sleeper who's ready has a badge until midnight, and only keeps it if you wake them" {
  tab = give_pip_the_cake()
  expect tab.texts(css("#neighbor-pip .badge")) == [ready_sleeper]
  expect badge_in_people(tab, "pip") == [ready_sleeper]
  stay_up(tab)
  expect tab.has_text(css("#about-pip"), ready_sleeper)
  expect tab.has_text(css("#about-pip"), "whereabouts known")

  is_woken = each(false, true)
  spend(tab, if is_woken { ["Choose Pip", "Wake Pip"][..] } else { ["Wake nobody tonight"][..] })
  expect badge_in_people(tab, "pip") == [if is_woken { "Ready for Wednesday" } else { "Sleeper" }]
  expect tab.count(css("#neighbor-pip .badge")) == if is_woken { 1 } else { 0 }
}

test "a sleeper who's ready talks that way, and still tells you their plans" {
  tab = give_pip_the_cake()
  tab.click("Talk with Pip")
  expect tab.texts(css("#neighbor-pip q"))
    == ["It had my name on. They were all just PRETENDING. How long until tomorrow?"]
  expect tab.texts(css("#neighbor-pip .happenings li")).last()
    == "You note Pip's plans in your timetable."
}

test "People shows a sleeper as ready even if you weren't there" {
  tab = open_game(idle_and_wake([:ines]))
  spend(tab, ["Inn", "Inn"])
  expect badge_in_people(tab, "mara") == ["Sleeper"]
  tab.click("Inn")
  expect badge_in_people(tab, "mara") == [ready_sleeper]
}

// Each ends with you beside someone whom it has just made ready. Agnes can't be ready asleep.
const good_turns: List<List<Move>> = [
  [:go(:chapel), :pick_up(:flowers), :go(:quay), :give(:flowers, to: :ines), :go(:bakery)],
  walk([:chapel, :chapel])
    + [:pick_up(:fiddle), :go(:quay), :give(:fiddle, to: :felix)]
    + walk([:inn; 4]),
  walk([:post; 6]) + [:pick_up(:letter), :go(:inn), :give(:letter, to: :tobias)],
  walk([:bakery; 5]) + [:pick_up(:cake), :go(:yard), :give(:cake, to: :pip)],
  walk([:quay, :quay])
    + [:pick_up(:oil)]
    + walk([:mill; 4])
    + [:pick_up(:tin), :go(:mill), :give(:tin, to: :bram)],
]

// A badge says "ready" just of those whom the ending would count, and tells which of them sleep.
fn check_badge(tab: BrowserTab, selector: Str, game: Game, person: Person) {
  words = tab.texts(css(selector)).join(" ")
  expect words.lower_ascii().contains("ready") == fate(game.town, person).is_ready()
  if fate(game.town, person).is_ready() {
    expect words.contains("Sleeper") == not game.town.is_awake(person)
  }
}

test "the cards, People and midnight show as ready just those whom the ending would count" {
  moves = each(good_turns)
  game = replay(moves)
  company = residents.filter(person => game.town.is_with_you(person))
  expect company.any(person => fate(game.town, person) == :ready_asleep)

  tab = open_game(moves)
  tab.click("People")
  for person in company {
    check_badge(tab, "#neighbor-{person.name} .badge", game, person)
  }

  for person in residents {
    check_badge(tab, ".profile[data-person={person.name}] .badge", game, person)
  }

  stay_up(tab)
  night = replay(moves + walk([:inn; 8]))
  for person in residents { check_badge(tab, "#about-{person.name}", night, person) }
}

test "a ready sleeper's badge fits a phone" {
  tab = give_pip_the_cake()
  tab.resize(360, 740)
  expect tab.is_visible(css("#neighbor-pip .badge")) and not tab.overflows_horizontally(css("html"))
  stay_up(tab)
  expect tab.is_visible(css("#about-pip .standing")) and not tab.overflows_horizontally(css("html"))
}
