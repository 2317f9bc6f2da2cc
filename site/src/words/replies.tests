// What the wakened say and do about things that they've seen lying, compared with what an onlooker
// who sees the whole town knows that they've seen.
import ../helpers/players { play_at_random }
import ../rules/cast { Person, Place, residents }
import ../rules/stage { Stage }

// Where someone last saw each thing lying today, unless they've since seen it taken or gone.
fn follow(edit lying: Map<Thing, Place>, person: Person, stage: Stage) {
  here = stage.place(person)
  lying.retain((_, place) => place != here)
  for thing in Thing.all {
    match stage.spot(thing) {
      :lying(place) if place == here => lying[thing] = here
      :held(holder) if stage.place(holder) == here => _ = lying.swap_remove(thing)
      else => {}
    }
  }
}

test "whoever has seen a thing lying today says where, and goes there for it" (seed: u8) {
  var seen = Map.of(residents, person => (person, Map<Thing, Place>()))
  play_at_random(seed, (before, after) => {
    for person, edit lying in seen {
      if not after.town.is_awake(person) { continue }
      if after.town.day > before.town.day { lying.clear() }

      step = after.town.stage.step(person)
      has_set_out = after.town.hour > before.town.hour and step.reason is not :station(_)
      if has_set_out and step.task is :fetch(thing) and lying.get(thing) is some(place) {
        expect (step.place, step.remembered_day) == (place, some(after.town.day))
      }

      follow(edit lying, person, after.town.stage)
      for thing, place in lying {
        expect recollection(after.town.outlook(person), thing)
          .starts_with("I remember the {thing.title} {place.phrase} at ")
      }
    }
  })
}
