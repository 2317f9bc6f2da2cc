import ../rules/cast { residents }

test "the verdict changes at one, four and all seven" {
  changes = [1, 2, 3, 4, 5, 6, 7].filter(ready => verdict(ready) != verdict(ready - 1))
  expect changes == [1, 4, 7] and verdict(residents.size).starts_with("Nobody is left behind")
}

test "a resident's last lines follow whether they were ready, and Ines alone can't want to stay" {
  person = each(residents)
  tin = each<Spot>(:hidden(:mill), :lying(:mill), :held(:you))
  expect epilogue(person, :ready_asleep, tin) == epilogue(person, :ready_awake, tin)
  expect epilogue(person, each<Fate>(:unaware, :unfinished, :dragged), tin)
    != epilogue(person, :ready_awake, tin)
  expect (epilogue(person, :dragged, tin) == epilogue(person, :unfinished, tin))
    == (person == :ines)
}
