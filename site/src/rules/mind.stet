// All that one person knows. Nothing here can see the town, or anyone else's mind.
import ./cast { Person }
import ./memory { Memory }
import ./routines { Routine, routine }
import ./specs/witnesses { belongs_in_notes, seen_on }

pub type Mind {
  pub readonly person: Person,
  pub readonly is_awake: Bool,
  // Everyone remembers how their own Tuesday is supposed to go.
  pub readonly habits: Routine,
  // The oldest comes first.
  pub readonly memories: List<Memory>,
}
  claim @habits == routine(@person)
  claim @is_awake or @person != :you

// The later mind has every memory of the earlier one, in the same order.
pub spec fn keeps(before: Mind, after: Mind) -> Bool {
  before.memories.size <= after.memories.size
    and every index, memory in before.memories { after.memories[index] == memory }
}

// Whether they've seen this, or been told of it.
pub spec fn knows(mind: Mind, memory: Memory) -> Bool {
  any it in mind.memories { as_hearsay(it) == as_hearsay(memory) }
}

// A mind as it is before the first Tuesday, when only you are awake.
pub fn Mind.new(person: Person) -> Mind {
  claim result.person == person and result.is_awake == (person == :you)
  claim result.memories.is_empty()

  Mind { person, is_awake: person == :you, habits: routine(person), memories: [] }
}

pub fn Mind.remember(edit self, memories: [Memory]) {
  claim identical(self, Mind { ..old self, memories: @memories })
  claim @memories == old @memories + memories

  @memories.extend(memories)
}

// Remembers being told whichever of these are news.
pub fn Mind.hear(edit self, told: [Memory]) {
  claim @person == old @person and @is_awake == old @is_awake and keeps(old self, self)
  claim every memory in @memories {
    (old @memories).has(memory)
      or (not knows(old self, memory) and any it in told { as_hearsay(it) == memory })
  }

  claim every it in told { knows(self, it) }
  claim every day: Int { seen_on(self, day) == seen_on(old self, day) }

  known = Set.of(@memories.map(as_hearsay))
  @remember(told.map(as_hearsay).filter(memory => not known.has(memory)))
}

fn as_hearsay(memory: Memory) -> Memory { Memory { ..memory, is_hearsay: true } }

pub fn Mind.notes(self) -> List<Memory> {
  claim every memory in result { @memories.has(memory) and belongs_in_notes(memory.event) }
  claim every memory in @memories { result.has(memory) or not belongs_in_notes(memory.event) }

  @memories.filter(memory => memory.is_worth_telling())
}

// The same mind, just before it gained the memory at this index.
pub fn Mind.as_before(self, index: Int) -> Mind { Mind { ..self, memories: @memories[..index] } }

// The same mind on a morning when it's awake.
pub spec fn woken(mind: Mind) -> Mind { Mind { ..mind, is_awake: true } }

pub fn Mind.pass_midnight(edit self, is_chosen: Bool) {
  claim @person == old @person and @is_awake == (old @is_awake or is_chosen)
  claim if @is_awake { @memories == old @memories } else { self == Mind(@person) }

  if @is_awake or is_chosen { @is_awake = true } else { self = Mind(@person) }
}
