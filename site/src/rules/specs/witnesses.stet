// What people should remember of what went on around them. Only claims use this.
import ../cast { Hour, Person, Place, Thing }
import ../memory { Event, Memory }
import ../mind { Mind, knows }
import ../story { Story }
import ../town { Town }
import ./facts { destination, is_in_sight, whereabouts }

// The memory that someone would have of an event, if they saw it now with their own eyes.
pub spec fn firsthand(event: Event, person: Person, town: Town) -> Memory {
  Memory { day: town.day, hour: town.hour, place: town.stage.place(person), event }
}

pub spec fn is_firsthand(memory: Memory, person: Person, town: Town) -> Bool {
  memory == firsthand(memory.event, person, town)
}

// All that someone witnessed on one day, in order.
pub spec fn seen_on(mind: Mind, day: Int) -> [Memory] {
  opaque
  mind.memories.filter(it => not it.is_hearsay and it.day == day)
}

// For those who remember, no day but today gains or loses anything that they witnessed.
pub spec fn the_past_stands(before: Town, after: Town) -> Bool {
  every person: Person {
    every day: Int {
      day == after.day
        or not after.is_awake(person)
        or seen_on(after.mind(person), day) == seen_on(before.mind(person), day)
    }
  }
}

// Everyone who's there remembers all of it, and nobody else learns anything.
pub spec fn only_those_there_remember(
  place: Place,
  events: [Event],
  before: Town,
  after: Town,
) -> Bool {
  every person: Person {
    after.mind(person).memories
      == if after.stage.place(person) == place {
        before.mind(person).memories
          + events.map(event => Memory { day: after.day, hour: after.hour, place, event })
      } else {
        before.mind(person).memories
      }
  }
}

// Whether they saw, this hour, how a thing came to be where it is now.
pub spec fn saw_it_move(person: Person, thing: Thing, town: Town) -> Bool {
  any memory in town.mind(person).memories {
    is_firsthand(memory, person, town)
      and destination(memory.event, memory.place, thing) == town.stage.spot(thing)
  }
}

// No thing has moved, unless everyone who's where it is remembers that.
pub spec fn nothing_moves_unseen(before: Town, after: Town) -> Bool {
  every thing: Thing {
    after.stage.spot(thing) == before.stage.spot(thing)
      or (after.stage.spot(thing) is :lying(_) | :held(_) and every person: Person {
        whereabouts(thing, after.stage) != after.stage.place(person)
          or saw_it_move(person, thing, after)
      })
  }
}

pub spec fn has_seen_the_sights(person: Person, town: Town) -> Bool {
  every event: Event {
    not is_in_sight(event, town.stage.place(person), town.stage)
      or town.mind(person).memories.has(firsthand(event, person, town))
  }
}

// Everyone remembers each person and thing that's in front of them, from arriving or from seeing it
// move.
pub spec fn everyone_has_noticed(town: Town) -> Bool {
  every person: Person {
    every event: Event {
      not is_in_sight(event, town.stage.place(person), town.stage)
        or town.mind(person).memories.has(firsthand(event, person, town))
        or (event is :lay(thing) | :carried(_, thing) and saw_it_move(person, thing, town))
    }
  }
}

// Whatever anyone has learned, they've seen for themselves, where they are now.
pub spec fn all_is_firsthand(before: Town, after: Town) -> Bool {
  every person: Person {
    every memory in after.mind(person).memories {
      before.mind(person).memories.has(memory) or is_firsthand(memory, person, after)
    }
  }
}

// Notes are about who and what was where. A gift, a promise or a perfect day isn't passed on.
pub spec fn belongs_in_notes(event: Event) -> Bool {
  match event {
    :present(..) | :expected(..) => true
    :lay(_) | :carried(..) | :set_out(..) | :uncovered(..) | :offered(..) => true
    :took(..) | :missed(..) | :gave(..) | :declined(..) | :stood_up(..) => false
    :enjoyed(..) | :promised(..) | :talked(..) => false
  }
}

// Whether your talk with a person could tell a listener this.
spec fn could_be_told(memory: Memory, listener: Person, person: Person, town: Town) -> Bool {
  match town.stance(person) {
    :asleep => listener == :you and memory.event is :expected(who, _) and who == person
    :prefers_the_loop => false
    :restless | :ready => {
      belongs_in_notes(memory.event)
        and ((listener == :you and knows(town.mind(person), memory))
          or (listener == person and knows(town.mind(:you), memory)))
    }
  }
}

// Whatever anyone has learned, they've seen for themselves, or have been told as news in this talk.
pub spec fn all_is_firsthand_or_told(person: Person, before: Town, after: Town) -> Bool {
  every listener: Person {
    every memory in after.mind(listener).memories {
      before.mind(listener).memories.has(memory)
        or is_firsthand(memory, listener, after)
        or (memory.is_hearsay
          and could_be_told(memory, listener, person, before)
          and not knows(before.mind(listener), memory))
    }
  }
}

// All that anyone sees of a talk is the talk itself, and a sleeper's offer of a swap.
pub spec fn only_the_talk_is_seen(person: Person, before: Town, after: Town) -> Bool {
  every listener: Person {
    every memory in after.mind(listener).memories {
      before.mind(listener).memories.has(memory)
        or memory.is_hearsay
        or (memory.event is :talked(who, _) | :offered(who, ..) and who == person)
    }
  }
}

// A sleeper remembers a talk once, followed by nothing but an offer of a swap.
pub spec fn took_in_one_talk(before: Mind, after: Mind, now: Hour) -> Bool {
  opaque
  after.memories.get(before.memories.size) is some(talk)
    and talk.event == :talked(before.person, :asleep)
    and talk.hour == now
    and every memory in after.memories[before.memories.size + 1..] { memory.event is :offered(..) }
}

pub spec fn has_the_notes(listener: Mind, speaker: Mind) -> Bool {
  every memory in speaker.memories {
    not belongs_in_notes(memory.event) or knows(listener, memory)
  }
}

// You now know of each person and thing in the story. You've learned nothing else, and remember
// none of it as seen.
pub spec fn took_in(story: Story, before: Mind, after: Mind) -> Bool {
  (every told in story.memories { not belongs_in_notes(told.event) or knows(after, told) })
    and every memory in after.memories {
      before.memories.has(memory)
        or (belongs_in_notes(memory.event)
          and not knows(before, memory)
          and any told in story.memories { memory == Memory { ..told, is_hearsay: true } })
    }
}

// A resident's next step depends on their mind and the time, so this leaves every plan as it was.
pub spec fn only_you_have_changed(before: Town, after: Town) -> Bool {
  after.day == before.day
    and after.hour == before.hour
    and after.stage == before.stage
    and every person: Person { person == :you or after.mind(person) == before.mind(person) }
}
