// What a helper says about a favor. It comes from the same memories that they'll plan from.
import ../rules/cast { Thing, clock }
import ../rules/heart
import ../rules/memory { Memory }
import ../rules/recall { Recall }
import ../rules/step { Favor }

pub fn reply(recall: Recall, favor: Favor) -> Text {
  answer = match favor {
    :keep(station) => recollection(recall, station.thing)
    :bring(thing, _) => recollection(recall, thing)
    :usual_day => "I could do it in my sleep."
  }

  is_restless = heart.stance(recall.mind, recall.day) == :restless
  if is_restless { "{answer} I may have something of my own to see to first." } else { answer }
}

pub fn recollection(recall: Recall, thing: Thing) -> Text {
  if recall.is_holding(thing) { return "I have the {thing.title} right here." }
  if recall.holder(thing) == :you { return "You'd have to give me the {thing.title}." }
  (owner, price) = recall.swap_for(thing) else return whereabouts(recall, thing)
  if recall.is_holding(price) { return "I have a {price.title} to swap with {owner.title}." }
  "{owner.title} wants a {price.title} for it. {whereabouts(recall, price)}"
}

fn whereabouts(recall: Recall, thing: Thing) -> Text {
  match recall.lead_to_thing(thing) {
    :now(memory) | :later(memory) => describe(recall, thing, memory)
    :cold => "I don't know where to get the {thing.title}, so I'd have to search."
  }
}

fn describe(recall: Recall, thing: Thing, memory: Memory) -> Text {
  if memory.event is :uncovered(..) and recall.seen_lying(thing) is none {
    return "I know where the {thing.title} is hidden {memory.place.phrase}."
  }

  "I remember the {thing.title} {memory.place.phrase} at {clock(memory.hour)}."
}
