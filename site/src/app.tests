import test_tabs { css, open_tab }

with test_tabs

test "going somewhere takes two hours, until there are none left" {
  tab = open_tab("/")
  expect tab.texts(css(".dial p")) == ["Tuesday no. 1, 6 am"]
  tab.click("Bakery")
  expect tab.texts(css(".dial p")) == ["Tuesday no. 1, 8 am"]
  for _ in 0..7 { tab.click("Quay") }
  expect tab.texts(css(".dial p")) == ["Tuesday no. 1, 10 pm"]
  expect tab.is_disabled("Bakery")
}

test "the map only draws the people who are with you" {
  tab = open_tab("/")
  tab.click("Bakery")
  expect tab.count(css(".figure")) == 3
  for name in ["you", "mara", "agnes"] { expect tab.count(css(".figure[data-person={name}]")) == 1 }
}
