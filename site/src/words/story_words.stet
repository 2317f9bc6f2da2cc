// What's said of a story.
import ../rules/cast { clock }
import ../rules/notebook { Scene }
import ../rules/story { Remark, Story }
import ../rules/verdict { Setback, Verdict }
import ./narration { listed, object, sentence, sighting, subject, without_repeats }

pub table remark_words(remark: Remark) -> Str {
  :keeps_the_rest => "The rest is my own business."
  :could_stay     => "I could stay in today forever."
}

const alone = "Nobody else was there."

// An hour in the Journal. A story opens it with its teller, and counts you among the company.
pub fn scene_words(story: Story, scene: Scene) -> Text {
  people = scene.memories
    .filter(it => it.event is :present(..))
    .sorted_by(it => subject(it.event) != story.teller)
    .map(it => sighting(it, story.memories))
  var lines = List<Text>()
  if story.teller == :you {
    lines = people.filter_map(words => words)
  } else {
    lines = people.map(words => words else "You are there.")
    if people.size == 1 { lines.push(alone) }
  }

  lines += scene.memories.filter_map(it => sentence(it.event))
  if lines.is_empty() { alone } else { without_repeats(lines).join(" ") }
}

pub fn verdict_words(verdict: Verdict) -> Text {
  :broken(setback, wish_hours) = verdict else return "Kept."
  if wish_hours.is_empty() { return setback_words(setback) }
  "{setback_words(setback)} Went after a wish at {listed(wish_hours.map(clock))}."
}

fn setback_words(setback: Setback) -> Text {
  match setback {
    :refused(by) => "Refused by {object(by)}."
    :never_found(person) => "Never found {object(person)}."
    :last_saw(thing, holder, place, hour) => {
      how = if holder is some(person) { "with {object(person)}," } else { "lying" }
      "Last saw the {thing.title} {how} {place.phrase} at {clock(hour)}."
    }
    :never_saw(thing) => "Never saw the {thing.title}."
  }
}

test verdict_words {
  :kept                                        => "Kept."
  :broken(:refused(:bram), [3])                => "Refused by Bram. Went after a wish at noon."
  :broken(:never_found(:felix), [])            => "Never found Felix."
  :broken(:last_saw(:oil, :you, :inn, 7), [])  => "Last saw the lamp oil with you, at the inn at 8 pm."
  :broken(:last_saw(:oil, none, :quay, 2), []) => "Last saw the lamp oil lying on the quay at 10 am."
  :broken(:never_saw(:crank), [])              => "Never saw the gate crank."
}
