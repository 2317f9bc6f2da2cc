import test_tabs { BrowserTab, css, open_tab }
import ../helpers/games {
  at_the_inn, idle_and_wake, quickest_ending, ring_the_bell, third_day_at_four,
}
import ../helpers/page { ask_to, give, open_game, save_of, spend, wake }
import ../rules/cast { Person, residents }
import ../rules/ending { fate }
import ../rules/game { Move, replay }
import ../rules/stage { Spot }

with test_tabs

// With Ines and Pip at their stations, you get the clapper, and stop at noon.
fn start_the_last_day(tab: BrowserTab) {
  wake(tab, "Ines")
  wake(tab, "Pip")
  ask_to(tab, "Ines", "lamp")
  ask_to(tab, "Pip", "gate")
  spend(tab, ["Bakery", "Take the loaf", "Boatyard"])
  give(tab, "loaf", "Bram")
  tab.click("Inn")
}

test "the short game in README.md wins as it's shown" {
  tab = open_tab("/")
  for name in ["Ines", "Pip"] {
    spend(tab, List.filled(8, "Inn") + ["Wait for midnight"])
    spend(tab, ["Choose {name}", "Wake {name}"])
  }

  spend(tab, ["Ask Ines a favor", css("button", showing: "Light the lamp at midnight")])
  spend(tab, ["Ask Pip a favor", css("button", showing: "Open the tide gate at midnight")])
  spend(tab, ["Bakery", "Take the loaf", "Boatyard"])
  give(tab, "loaf", "Bram")
  expect tab.is_visible("Bram gives you the bell clapper.")
  spend(tab, List.filled(5, "Inn") + ["Chapel", "Ring the bell at midnight"])
  expect tab.texts(css(".score")) == ["2 of 7 were ready for it."]
}

test "the ending credits the keepers, and says who was ready" {
  tab = open_tab("/")
  start_the_last_day(tab)
  spend(tab, ["Inn", "Inn", "Post office", "Take the letter", "Inn"])
  give(tab, "letter", "Tobias")
  spend(tab, ["Chapel", "Ring the bell at midnight"])
  expect tab.texts(css(".keepers")) == [
    "After 3 Tuesdays, Ines lit the lamp, you rang the bell, Pip opened the gate, and the tide went out.",
  ]

  // Ines took Mara the posy of her own accord, and you saw to Tobias.
  expect tab.texts(css(".score")) == ["3 of 7 were ready for it."]
  expect tab.texts(css(".is-ready h3")) == ["Mara", "Ines", "Tobias"]
  expect tab.texts(css(".is-ready .badge"))
    == ["Ready, and never knew", "Ready, and remembers", "Ready, and never knew"]
  expect tab.texts(css(".fate[data-person=pip] .badge")) == ["Not ready, and remembers"]
  expect tab.has_text(css(".fate[data-person=bram]"), "came to light at the mill on Tuesday")
  expect tab.count(css(".leaving")) == 4 and tab.count(css(".staying")) == 4

  // Tobias never got his oil, and then went to answer his letter.
  expect tab.texts(css(".slot[data-person=tobias] .place"))[5..]
    == ["Quay", "Tide mill", "Inn", "Post office"]
  expect tab.texts(css(".slot[data-person=tobias] del")) == ["Lighthouse", "Beach", "Inn"]
}

test "you can go back from the ending to that morning, with no promises made" {
  tab = open_tab("/")
  start_the_last_day(tab)
  spend(tab, ["Chapel"; 5])
  spend(tab, ["Ring the bell at midnight", "Go back to the last Tuesday morning", "Erase that day"])
  expect tab.texts(css(".dial p")) == ["Tuesday no. 3, 6 am"]
  expect tab.is_visible("Ask Pip a favor") and tab.count(css(".covered")) == 0
}

test "you can go back from the ending of a save that plays on past it, and that's saved too" {
  tab = open_game(quickest_ending + [:begin_again(none), :go(:quay)])
  spend(tab, ["Go back to the last Tuesday morning", "Erase that day"])
  expect tab.texts(css(".dial p")) == ["Tuesday no. 3, 6 am"]
  tab.reload()
  expect tab.texts(css(".dial p")) == ["Tuesday no. 3, 6 am"]
}

test "someone who wanted to stay is named as such, and stays on the beach" {
  sunset: List<Move> = [:go(:post), :pick_up(:spyglass), :give(:spyglass, to: :tobias)]
  night: List<Move> = [:await_midnight, :begin_again(:tobias)]
  tab = open_game(sunset + at_the_inn(7) + night + quickest_ending)
  expect tab.texts(css(".fate .badge")) == [
    "Ready, and never knew", "Ready, and remembers", "Not ready, and never knew", "Wanted to stay",
    "Not ready, and never knew", "Not ready, and remembers", "Not ready, and never knew",
  ]
  expect tab.texts(css(".score")) == ["2 of 7 were ready for it."]
  expect tab.is_visible("The fog lifts on a town that's mostly where you found it.")
  expect tab.has_text(css(".fate[data-person=tobias]"), "He'd have kept that light forever.")
  expect tab.count(css(".leaving")) == 3 and tab.count(css(".staying")) == 5
}

test "going back asks first, and declining leaves the ending and the save as they were" {
  tab = open_game(quickest_ending)
  ending = tab.screen()
  tab.click("Go back to the last Tuesday morning")
  expect tab.stored(:local, "who-else-remembers") == save_of(quickest_ending)
  expect tab.is_visible(
    "This ending, and all that happened after 6 am on Tuesday no. 3, will be lost."
  )
  if each(true, false) { tab.click("Stay in Wednesday") } else { tab.press("escape") }
  expect tab.stored(:local, "who-else-remembers") == save_of(quickest_ending)
  expect tab.screen() == ending
  tab.reload()
  expect tab.screen() == ending
  spend(tab, ["Go back to the last Tuesday morning", "Erase that day"])
  expect tab.texts(css(".dial p")) == ["Tuesday no. 3, 6 am"]
}

test "the tin isn't behind its brick once Tobias has uncovered it, whether or not you take it" {
  tab = open_tab("/")
  start_the_last_day(tab)
  spend(tab, ["Inn", "Inn", "Tide mill"])
  expect tab.is_visible("Tobias uncovers the hiding place of the savings tin.")
  if each(true, false) { tab.click("Take the savings tin") }
  spend(tab, ["Inn", "Chapel", "Ring the bell at midnight"])
  expect tab.texts(css(".fate[data-person=bram] .badge")) == ["Not ready, and never knew"]
  expect tab.texts(css(".fate[data-person=bram] p")) == [
    "The bank's man is polite about it. Four hundred and six pounds came to light at the mill on Tuesday, and never reached him.",
  ]
}

// Ways to win that leave Bram without his tin. Whoever is woken first changes who goes to the mill,
// and you take the tin from there if you can.
fn endings_without_the_tin() -> List<List<Move>> {
  by_the_mill = third_day_at_four + [:go(:mill), :pick_up(:tin), :go(:inn)] + ring_the_bell
  var endings = List<List<Move>>()
  for first in residents {
    opening = idle_and_wake([first])
    endings.extend([opening + quickest_ending, opening + by_the_mill])
  }

  endings.filter(moves => {
    game = replay(moves)
    game.phase == :wednesday and fate(game.town, :bram) is :unaware | :unfinished
  })
}

test "the ending has the tin behind its brick just when nobody uncovered it that day" {
  tab = open_tab("/")
  var spots = Set<Spot>()
  for moves in endings_without_the_tin() {
    town = replay(moves).town
    was_uncovered = Person.all.any(person => {
      town.mind(person).memories.any(it => it.day == town.day and it.event is :uncovered(_, :tin))
    })

    tab.store(:local, "who-else-remembers", save_of(moves))
    expect tab.has_text(css(".fates"), "Behind a brick") == not was_uncovered
    spots.add(town.stage.spot(:tin))
  }

  expect spots.has(:hidden(:mill)) and spots.has(:lying(:mill)) and spots.has(:held(:you))
}
