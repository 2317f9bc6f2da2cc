import test_tabs { BrowserTab, css, wait }
import ../helpers/games { idle_and_wake }
import ../helpers/page { open_game }

with test_tabs

fn seventh_breakfast() -> BrowserTab {
  open_game(idle_and_wake([:mara, :tobias, :bram, :ines, :felix, :agnes]))
}

test "one sentence names all the empty chairs" {
  tab = seventh_breakfast()
  expect tab.texts(css(".empty-chair"))
    == ["Mara, Tobias and Bram prefer the loop, so their chairs are empty."]
  tab.click("Journal")
  expect not tab.is_visible("Whose days")
}

// The sign is under its blank unless it has stuck to the foot of the scene or the window.
fn says_more_below(tab: BrowserTab) -> Bool {
  tab.bounding_box(css(".more-below")).y < tab.bounding_box(css(".blank")).y - 1.0
}

fn is_in_view(tab: BrowserTab, selector: Str, window_height: Int) -> Bool {
  (box, panel) = (tab.bounding_box(css(selector)), tab.bounding_box(css(".scene .scroll")))
  box.y >= 0.0 and box.y + box.height <= min(panel.y + panel.height, F64(window_height)) + 1.0
}

test "a crowded scene says that there are more people below, until you've got to them" {
  (width, height) = each((1280, 800), (390, 800))
  tab = seventh_breakfast()
  tab.resize(width, height)
  expect not is_in_view(tab, "#neighbor-pip", height)
  expect says_more_below(tab) and is_in_view(tab, ".more-below", height)
  tab.click(css(".more-below"))
  wait(1s)
  expect is_in_view(tab, "#neighbor-pip", height) and not says_more_below(tab)
}

test "a scene that fits doesn't say that there are more people below" {
  tab = open_game([:go(:bakery)])
  tab.resize(1280, 800)
  expect tab.count(css(".neighbor")) == 2 and not says_more_below(tab)
}
