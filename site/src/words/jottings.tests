import ../rules/cast { residents }
import ../rules/heart

test "the notebook names the thing, the place and the hour that each wish really takes" {
  person = each(residents)
  wish = heart.wish(person) else panic("every resident has a wish")
  expect longing(person).contains(wish.thing.title)
  match wish.aim {
    :enjoy(place, hour, _) => expect longing(person).ends_with("{place.phrase} at {clock(hour)}.")
    :give(to) => expect longing(person).contains(to.title)
  }
}

test "the notebook names the gift that would make someone ready" {
  person = each<Person>(:mara, :tobias, :pip, :bram)
  expect heart.needed_gift(person) is some(gift) and need(person).contains(gift.title)
}
