import test_tabs { css, open_tab }
import ../helpers/page { spend, wake }

with test_tabs

test "you're drawn on the doorstep that you chose, and the caption names the coming hour" {
  tab = open_tab("/")
  spend(tab, ["Tide mill", "Beach"])
  expect tab.attribute(css(".figure.you"), "style")?.contains("215px 536px") == true
  expect tab.texts(css(".signpost.here")) == ["Beach"]
  expect tab.texts(css(".caption b")) == ["noon"]
}

test "only the wakened are expected with a question mark" {
  tab = open_tab("/")
  spend(tab, ["Talk with Felix", "Talk with Pip"])
  wake(tab, "Pip")
  expect tab.count(css(".guess.doubtful")) == 1
  expect tab.count(css("[data-place=quay] .guess.doubtful[data-person=pip]")) == 1
  expect tab.attribute("Post office", "aria-description") == "Go here. Expected: Felix."
}
