import test_tabs { BrowserTab, css, open_tab }
import ../helpers/games { breakfast_with_ines }
import ../helpers/page { give, open_game, sleep_on_it, spend }

with test_tabs

fn happenings(tab: BrowserTab, name: Str) -> List<Text> {
  tab.texts(css("#neighbor-{name} .happenings li"))
}

const rob_felix: List<Str> = ["Quay", "Quay", "Take the lamp oil", "Quay"]

test "Felix takes the oil that he's just found missing, and delivers it as usual" {
  tab = open_tab("/")
  spend(tab, rob_felix)
  give(tab, "lamp oil", "Felix")
  expect happenings(tab, "felix")
    == ["Felix finds no lamp oil here.", "You give Felix the lamp oil."]
  expect tab.texts(css("q")) == ["There it is! I've never lost a parcel yet."]
  tab.click("Lighthouse")
  expect happenings(tab, "felix") == ["Felix gives Tobias the lamp oil."]
  tab.click("Lighthouse")
  expect tab.texts(css(".doing")) == ["Tobias locks the lamp room, and unlocks it again."]
}

test "Felix keeps the oil if he gets it after the hour for handing it on" {
  tab = open_tab("/")
  spend(tab, rob_felix)
  tab.click("Boatyard")
  give(tab, "lamp oil", "Felix")
  tab.click("Tide mill")
  expect tab.texts(css("#neighbor-felix .doing")) == ["Felix hums to the ducks, who don't judge."]
  spend(tab, ["Inn"; 3])
  expect tab.texts(css("#neighbor-felix .tags .thing")) == ["lamp oil", "letter"]
}

test "Pip refuses the crank until he's found it missing, and then calls off the hunt" {
  tab = open_tab("/")
  spend(tab, ["Beach"; 4])
  sleep_on_it(tab)
  spend(tab, ["Beach", "Uncover the gate crank", "Bakery"])
  give(tab, "gate crank", "Pip")
  expect tab.texts(css("q")) == ["That's kind, but I've no use for it."]
  spend(tab, ["Beach", "Beach"])
  give(tab, "gate crank", "Pip")
  expect happenings(tab, "pip") == ["Pip finds no gate crank here.", "You give Pip the gate crank."]
  expect tab.texts(css("q")) == ["My TREASURE! Did you have to fight the pirates for it?"]
  tab.click("Beach")
  expect tab.texts(css("#neighbor-pip .doing")) == ["Pip claims the beach for the crown."]
}

test "a card leaves a gap above its badge" {
  tab = open_game(breakfast_with_ines)
  doing = tab.bounding_box(css("#neighbor-ines .doing"))
  tags = tab.bounding_box(css("#neighbor-ines .tags"))
  expect tags.y - (doing.y + doing.height) > 3.0
}
