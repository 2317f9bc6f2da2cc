// Your notebook. It's written from your memories alone, so it's only as good as they are.
import ./cast { Hour, Person, Place, Station, Thing, residents }
import ./heart
import ./memory { Event, Memory, freshness, is_newer }
import ./mind { Mind }
import ./recall { shows_person }
import ./story { Story }

// One cell of the timetable: the latest news of a person at an hour, and what that replaced.
pub data Entry {
  latest: Memory,
  crossed_out: Place?,
  // The last day on which you were there at that hour and they weren't, since that news arose.
  seen_empty_on: Int? = none,
}

pub fn entry(mind: Mind, person: Person, hour: Hour) -> Entry? {
  claim (result is none) == not mind.memories.any(it => is_news_of(it, person, hour))
  claim if result is some(Entry { latest, .. }) {
    mind.memories.has(latest)
      and is_news_of(latest, person, hour)
      and every memory in mind.memories {
        not is_news_of(memory, person, hour) or not is_newer(memory, latest)
      }
  }

  // The place that's crossed out comes from the newest news that differs, if any does.
  claim if result is some(Entry { latest, crossed_out, .. }) {
    differing =
      mind.memories.filter(it => is_news_of(it, person, hour) and it.place != latest.place)
    (crossed_out is none) == differing.is_empty() and every memory in differing {
      any other in differing { other.place == crossed_out and not is_newer(memory, other) }
    }
  }

  // A place is only said to be empty by your own last look at it. No news of them is as fresh as
  // that look, unless it's a plan that they'd made earlier in the day.
  claim if result is some(Entry { latest, seen_empty_on: some(day), .. }) {
    looks = mind.memories.filter(it => {
      it.event is :present(..)
        and not it.is_hearsay
        and it.hour == hour
        and it.place == latest.place
    })

    (any look in looks { look.day == day })
      and (every look in looks { look.day <= day })
      and every memory in mind.memories {
        not is_news_of(memory, person, hour)
          or memory.day < day
          or (memory.day == day and memory.event is :expected(..))
      }
  }

  news = mind.memories.filter(memory => is_news_of(memory, person, hour))
  latest = try news.max_by(freshness)
  Entry {
    latest,
    crossed_out: news.filter(it => it.place != latest.place).max_by(freshness)?.place,
    seen_empty_on: mind.memories.filter(it => it.is_look_since(latest)).max_by(it => it.day)?.day,
  }
}

// Where the timetable still says to find someone.
pub fn expected_place(mind: Mind, person: Person, hour: Hour) -> Place? {
  Entry { latest, seen_empty_on, .. } = try entry(mind, person, hour)
  if seen_empty_on is none { latest.place } else { none }
}

fn is_news_of(memory: Memory, person: Person, hour: Hour) -> Bool {
  memory.hour == hour and shows_person(memory.event, person)
}

pub fn entry_count(mind: Mind, person: Person) -> Int {
  Set.of(mind.memories.filter(it => shows_person(it.event, person)).map(it => it.hour)).size
}

pub fn expected_at(mind: Mind, hour: Hour) -> List<(Person, Place)> {
  // If you've been at that place at that hour, you saw them there, or have a later day's news of
  // it.
  claim every guess in result {
    every look in mind.memories {
      was_you = look.event is :present(:you, _) and not look.is_hearsay
      if was_you and look.hour == hour and look.place == guess.1 {
        any news in mind.memories {
          is_news_of(news, guess.0, hour)
            and news.place == guess.1
            and (news.day > look.day or (news.day == look.day and news.event is :present(..)))
        }
      }
    }
  }

  residents.filter_map(person => expected_place(mind, person, hour).map(place => (person, place)))
}

pub fn events_at(mind: Mind, day: Int, hour: Hour) -> List<Event> {
  mind.memories
    .filter(it => it.day == day and it.hour == hour and not it.is_hearsay)
    .map(it => it.event)
}

pub data Scene { hour: Hour, place: Place, memories: List<Memory> }

// Everyone sees themselves, so each hour of a story has a scene.
pub fn scenes_on(story: Story, day: Int) -> List<Scene> {
  seen = story.memories.filter(it => it.day == day)
  seen.filter(it => it.event is :present(who, _) and who == story.teller).map(arrival => {
    memories = seen.filter(it => it.hour == arrival.hour)
    Scene { hour: arrival.hour, place: arrival.place, memories }
  })
}

pub fn has_talked_to(mind: Mind, person: Person) -> Bool {
  mind.memories.any(memory => memory.event is :talked(who, _) and who == person)
}

// The things that you've seen, heard of, or know from the rhyme.
pub fn known_things(mind: Mind) -> List<Thing> {
  Thing.all.filter(thing => {
    Station.all.any(station => station.thing == thing)
      or best_clue(mind, thing) is not none
      or mind.memories.any(memory => is_asked_after(memory.event, thing))
      or residents.any(person => is_on_mind_of(person, thing) and has_talked_to(mind, person))
  })
}

// These tell you that there's such a thing, with no clue to where it is.
fn is_asked_after(event: Event, thing: Thing) -> Bool {
  event is :offered(_, _, it) | :missed(_, it) | :promised(_, :bring(it, _)) and it == thing
}

fn is_on_mind_of(person: Person, thing: Thing) -> Bool {
  heart.needed_thing(person) == thing or heart.wish(person)?.thing == thing
}

// The most useful thing that you know about getting hold of something, as early as it can be had.
pub fn best_clue(mind: Mind, thing: Thing) -> Memory? {
  clues =
    mind.memories.filter_map(memory => clue_rank(memory.event, thing).map(rank => (rank, memory)))
  (_, clue) = try clues.min_by(((rank, memory)) => (rank, memory.hour, -memory.day))
  clue
}

fn clue_rank(event: Event, thing: Thing) -> Int? {
  match event {
    :uncovered(_, it) if it == thing => 0
    :offered(_, it, _) if it == thing => 1
    :set_out(_, it) if it == thing => 2
    :lay(it) if it == thing => 3
    :carried(_, it) if it == thing => 4
    else => none
  }
}
