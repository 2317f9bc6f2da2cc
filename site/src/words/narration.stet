// What you see, in sentences.
import ../rules/cast { Hour, Person, Place, Thing }
import ../rules/ending { Fate }
import ../rules/memory { Event, Memory }
import ../rules/step { Doing, Favor, Reason, Step, Worry }
import ../rules/worry { is_over }

pub table blurb(place: Place) -> Str {
  :inn        => "The Slack Water. The calendar over the bar says Tuesday."
  :bakery     => "It's warm in here, and every surface is slightly floury."
  :post       => "One counter, one telephone, and a shelf of lost property."
  :chapel     => "Sea pinks grow along the wall. The bell hangs with no tongue."
  :quay       => "The ferry you came on nudges the pilings. Fog closes the harbor mouth."
  :yard       => "Tar, shavings, and half a boat that nobody has paid for."
  :mill       => "The tide gate is shut, and has a square hole where a crank should go."
  :beach      => "The same wave seems to come in again and again."
  :lighthouse => "A hundred and twelve steps lead up to a dark lamp."
}

// The badges are your score, so they go by the fate that someone would have if Wednesday came now.
pub table badge_label(fate: Fate) -> Str {
  :unaware          => "Sleeper"
  :ready_asleep     => "Sleeper, ready today"
  :unfinished       => "Remembers"
  :prefers_the_loop => "Prefers the loop"
  :ready_awake      => "Ready for Wednesday"
}

pub fn capitalized(text: Str) -> Text { text.first_bytes(1).upper_ascii() + text[1..] }

pub fn listed(items: [Text]) -> Text {
  if items.size <= 1 { return items.join("") }
  "{items[..items.size - 1].join(", ")} and {items[items.size - 1]}"
}

pub fn object(person: Person) -> Str {
  if person == :you { "you" } else { person.title }
}

table worry_words(worry: Worry, is_relieved: Bool) -> Str {
  :bank_call  | false => "telephones the bank, and is told no."
  :bank_call  | true  => "has good news for the bank."
  :last_sweep | false => "sweeps a yard that won't be his tomorrow."
  :last_sweep | true  => "sweeps a yard that he gets to keep."
  :no_mara    | false => "still hasn't found Mara, and has started to worry."
  :no_mara    | true  => "has found Mara after all, and gets her breath back."
  :no_oil     | false => "stands at the door, expecting his oil."
  :no_oil     | true  => "stands at the door, and takes the air."
}

// Every line of a routine or a detour gets its final words here. `known` is the memories of whoever
// is telling it, which may show that a worry ended within the hour.
fn doing_words(doing: Doing, day: Int, hour: Hour, known: [Memory]) -> Str {
  match doing {
    :plain(words) => words
    :worried(worry) => worry_words(worry, is_over(worry, day, hour, known))
    :relieved(worry) => worry_words(worry, true)
  }
}

// What someone is doing, as the rest of a sentence that starts with their name.
pub fn step_words(step: Step, day: Int, hour: Hour, known: [Memory]) -> Text {
  match step.reason {
    :habit(doing) | :detour(doing) => doing_words(doing, day, hour, known)
    :perfect_day(words) => words
    :breakfast => "has come to breakfast, to hear your plan."
    :sleeping_in => "eats at another table, and won't meet your eye."
    :station(station) => "has come to {station.job}, as promised."
    :exploring | :own_choice => "is wandering, to see what happens here at this hour."
    :favor | :wish | :mischief | :hoarding =>
      "{errand(step)}, {motive(step.reason)}. {grounds(step)}"
  }
}

fn errand(step: Step) -> Text {
  match step.task {
    :fetch(thing) => "came for the {thing.title}"
    :hand(thing, to) => "came to give {object(to)} the {thing.title}"
    else => "came by"
  }
}

table motive(reason: Reason) -> Str {
  :favor    => "as a favor to you"
  :mischief => "just to see what would happen"
  :hoarding => "so that Tuesday never ends"
  else      => "for private reasons"
}

fn grounds(step: Step) -> Text {
  day = step.remembered_day else return "It was a guess."
  "It's a memory from Tuesday no. {day}."
}

// A sighting, as it's written up afterward.
pub fn sighting(memory: Memory, known: [Memory]) -> Text? {
  :present(who, reason) = memory.event else return none
  match reason {
    _ if who == :you => none
    :habit(doing) | :detour(doing) =>
      "{who.title} {doing_words(doing, memory.day, memory.hour, known)}"
    :perfect_day(words) => "{who.title} {words}"
    else => "{who.title} {business(reason)}."
  }
}

table business(reason: Reason) -> Str {
  :breakfast            => "comes to breakfast"
  :sleeping_in          => "keeps away from you"
  :favor or :station(_) => "is doing you a favor"
  :wish                 => "is chasing a wish"
  :mischief             => "is up to something"
  :hoarding             => "is out to keep Tuesday going"
  else                  => "is exploring"
}

// Where an entry in the timetable came from.
pub fn provenance(person: Person, memory: Memory, known: [Memory]) -> Text {
  :present(_, reason) =
    memory.event else return "{person.title}'s plan on Tuesday no. {memory.day}."
  source =
    "{if memory.is_hearsay { "Seen by a helper" } else { "Seen" }} on Tuesday no. {memory.day}"
  (day, hour) = (memory.day, memory.hour)
  match reason {
    :habit(doing) => "{source}. {person.title} {doing_words(doing, day, hour, known)}"
    :detour(doing) => "{source}, off routine. {person.title} {doing_words(doing, day, hour, known)}"
    :perfect_day(words) => "{source}. {person.title} {words}"
    else => "{source}. {person.title} chose to be there, and may not again."
  }
}

// The favor, as it would follow "promises to".
pub fn favor_words(favor: Favor) -> Text {
  match favor {
    :keep(station) => "{station.job} at midnight"
    :bring(thing, to) => "take the {thing.title} to {object(to)}"
    :usual_day => "go through the old routine"
  }
}

// Who an event is about. If it's between you and a resident, that's the resident.
pub fn subject(event: Event) -> Person? {
  match event {
    :gave(:you, _, who)
      | :gave(who, ..)
      | :declined(who, ..)
      | :stood_up(who, _)
      | :offered(who, ..) => who
    :set_out(who, _) | :uncovered(who, _) | :took(who, _) | :missed(who, _) | :enjoyed(who, _) =>
      who
    :present(who, _) | :carried(who, _) | :promised(who, _) | :talked(who, _) | :expected(who, _) =>
      who
    :lay(_) => none
  }
}

// Mere sights get no sentence.
pub fn sentence(event: Event) -> Text? {
  match event {
    :set_out(who, thing) => act(who, "set out", "sets out", thing)
    :uncovered(who, thing) =>
      act(who, "uncover the hiding place of", "uncovers the hiding place of", thing)
    :took(who, thing) => act(who, "take", "takes", thing)
    :missed(who, thing) => "{who.title} finds no {thing.title} here."
    :gave(who, thing, to) => act(who, "give {object(to)}", "gives {object(to)}", thing)
    :declined(who, thing, _) => "{who.title} won't take the {thing.title}."
    :stood_up(who, by) => "{who.title} looks for {object(by)}, who isn't here."
    :offered(who, thing, price) => "{who.title} would swap the {thing.title} for a {price.title}."
    :enjoyed(who, _) => "{who.title} has never had a better Tuesday."
    :promised(who, favor) => "{who.title} promises to {favor_words(favor)}."
    :talked(who, :asleep) => "You note {who.title}'s plans in your timetable."
    :talked(who, :prefers_the_loop) => "{who.title} won't compare notes, or do you any favors."
    :talked(who, _) => "You and {who.title} trade what you've seen."
    :present(..) | :lay(_) | :carried(..) | :expected(..) => none
  }
}

// A line that comes twice is told where it came last, so that the story ends as things stand.
pub fn without_repeats(lines: [Text]) -> List<Text> { Set.of(lines.reversed()).keys().reversed() }

fn act(who: Person, if_you: Str, if_they: Str, thing: Thing) -> Text {
  "{who.title} {if who == :you { if_you } else { if_they }} the {thing.title}."
}

test listed {
  ["noon"]                  => "noon"
  ["8 am", "noon"]          => "8 am and noon"
  ["8 am", "10 am", "noon"] => "8 am, 10 am and noon"
}

test sentence {
  :took(:you, :oil)                => "You take the lamp oil."
  :gave(:bram, :clapper, to: :you) => "Bram gives you the bell clapper."
  :stood_up(:mara, by: :ines)      => "Mara looks for Ines, who isn't here."
  :lay(:oil)                       => none
}

test "someone on an errand says why they came, and whether they're going by a memory" {
  step = Step { place: :quay, task: :fetch(:oil), reason: :hoarding, remembered_day: 2 }
  expect step_words(step, 3, 2, [])
    == "came for the lamp oil, so that Tuesday never ends. It's a memory from Tuesday no. 2."
  guess = Step { place: :quay, task: :hand(:kite, to: :pip), reason: :favor }
  expect step_words(guess, 3, 2, [])
    == "came to give Pip the kite, as a favor to you. It was a guess."
}
