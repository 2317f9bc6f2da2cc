import ../helpers/players { play_at_random }
import ../rules/cast { Thing, residents }
import ../rules/heart
import ../rules/notebook
import ./narration { sentence }

test "the notebook names the thing, the place and the hour that each wish really takes" {
  person = each(residents)
  wish = heart.wish(person) else panic("every resident has a wish")
  expect longing(person).contains(wish.thing.title)
  match wish.aim {
    :enjoy(place, hour, _) => expect longing(person).ends_with("{place.phrase} at {clock(hour)}.")
    :give(to) => expect longing(person).contains(to.title)
  }
}

test "the notebook names the thing that would make someone ready" {
  person = each<Person>(:mara, :tobias, :pip, :bram)
  expect heart.needed_thing(person) is some(thing) and need(person).contains(thing.title)
}

test "every thing that your journal names is in your notebook" (seed: u8) {
  play_at_random(seed, (_, game) => {
    mind = game.town.mind(:you)
    lines = notebook.events_at(mind, game.town.day, game.town.hour).filter_map(sentence)
    for thing in Thing.all.filter(thing => lines.any(line => line.contains(" {thing.title}"))) {
      expect notebook.known_things(mind).has(thing)
    }
  })
}
