import ../rules/cast { residents }

test "the verdict changes at one, four and all seven" {
  changes = [1, 2, 3, 4, 5, 6, 7].filter(ready => verdict(ready) != verdict(ready - 1))
  expect changes == [1, 4, 7] and verdict(residents.size).starts_with("Nobody is left behind")
}

test "a resident's last lines follow whether they were ready, and Ines alone can't want to stay" {
  person = each(residents)
  expect epilogue(person, :ready_asleep) == epilogue(person, :ready_awake)
  expect epilogue(person, each<Fate>(:unaware, :unfinished, :dragged))
    != epilogue(person, :ready_awake)
  expect (epilogue(person, :dragged) == epilogue(person, :unfinished)) == (person == :ines)
}
