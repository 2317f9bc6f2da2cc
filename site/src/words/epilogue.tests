import ../rules/cast { residents }

test "the closing line changes at one, four and all seven" {
  changes = [1, 2, 3, 4, 5, 6, 7].filter(ready => closing_line(ready) != closing_line(ready - 1))
  expect changes == [1, 4, 7] and closing_line(residents.size).starts_with("Nobody is left behind")
}

test "a resident's last lines follow whether they were ready, and Ines alone can't want to stay" {
  person = each(residents)
  tin = each<Spot>(:hidden(:mill), :lying(:mill), :held(:you))
  expect epilogue(person, :ready_asleep, tin) == epilogue(person, :ready_awake, tin)
  expect epilogue(person, each<Fate>(:unaware, :unfinished, :prefers_the_loop), tin)
    != epilogue(person, :ready_awake, tin)
  expect (epilogue(person, :prefers_the_loop, tin) == epilogue(person, :unfinished, tin))
    == (person == :ines)
}
