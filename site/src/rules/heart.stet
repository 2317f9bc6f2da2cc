// What each resident privately wants, and what would make them ready for Wednesday. Both are
// judged from that person's own memories, so a sleeper is only ready on the day that it happens.
import ./cast { Hour, Person, Place, Thing }
import ./memory { Event, Memory }
import ./mind { Mind, keeps }

pub const good_days_for_agnes = 3

pub type Aim = enjoy(Place, Hour, doing: Literal) | give(Person)
pub data Wish { thing: Thing, aim: Aim }

// The restless and the ready are your helpers.
pub type Stance = asleep | restless | prefers_the_loop | ready

pub table wish(person: Person) -> Wish? {
  :you    => none
  :mara   => to_enjoy(:novel, :beach, 3, "lies on the sand with a novel, on a weekday.")
  :ines   => Wish { thing: :flowers, aim: :give(:mara) }
  :felix  => to_enjoy(:fiddle, :inn, 7, "has got up on the stage with a fiddle.")
  :tobias => to_enjoy(:spyglass, :lighthouse, 7, "watches the sun go down from the gallery.")
  :agnes  => to_enjoy(:ball, :beach, 5, "throws the red ball, and Bosun runs like a puppy.")
  :pip    => to_enjoy(:kite, :lighthouse, 4, "has let out every yard of kite string.")
  :bram   => to_enjoy(:rod, :mill, 5, "fishes in the mill pond, owing nobody anything.")
}

fn to_enjoy(thing: Thing, place: Place, hour: Hour, doing: Literal) -> Wish {
  Wish { thing, aim: :enjoy(place, hour, doing) }
}

// The thing that someone needs to be ready, if it's a thing. Mara's has to come from Ines, while
// the others' may be given or taken.
pub table needed_thing(person: Person) -> Thing? {
  :mara   => :flowers
  :tobias => :letter
  :pip    => :cake
  :bram   => :tin
  else    => none
}

// What the notebook says that each person needs. It's spelled out apart from the code below.
pub spec fn has_what_they_need(mind: Mind) -> Bool {
  match mind.person {
    :you => true
    :mara | :ines => any it in mind.memories { it.event is :gave(:ines, :flowers, :mara) }
    :tobias => any it in mind.memories {
      it.event is :gave(_, :letter, :tobias) | :took(:tobias, :letter)
    }
    :pip => any it in mind.memories { it.event is :gave(_, :cake, :pip) | :took(:pip, :cake) }
    :bram => any it in mind.memories { it.event is :gave(_, :tin, :bram) | :took(:bram, :tin) }
    :agnes => mind.memories.count(it => it.event is :enjoyed(:agnes, _)) >= 3
    :felix => any concert in mind.memories {
      concert.event is :enjoyed(:felix, _) and any it in mind.memories {
        it.event is :present(:you, _)
          and (it.day, it.hour, it.place) == (concert.day, concert.hour, concert.place)
      }
    }
  }
}

// They've slept on a perfect day of their own, and have nothing to look forward to.
pub spec fn prefers_the_loop(mind: Mind, today: Int) -> Bool {
  mind.is_awake and not has_what_they_need(mind) and any it in mind.memories {
    it.day < today and it.event is :enjoyed(who, _) and who == mind.person
  }
}

// Nothing that someone goes on to learn can undo their readiness.
pub proof fn readiness_lasts(before: Mind, after: Mind) {
  claim if before.person == after.person and keeps(before, after) and has_what_they_need(before) {
    has_what_they_need(after)
  }
}

pub fn is_ready(mind: Mind) -> Bool {
  claim result == has_what_they_need(mind)

  match mind.person {
    :you => true
    :mara | :ines => mind.memories.any(memory => memory.event == :gave(:ines, :flowers, to: :mara))
    :felix => wishes_granted(mind).any(concert => were_you_at(mind, concert))
    :agnes => wishes_granted(mind).size >= good_days_for_agnes
    :tobias | :pip | :bram => mind.memories.any(memory => meets_need(memory.event, mind.person))
  }
}

// Being seen to carry it won't do, since they can be told that of a day that they slept through.
fn meets_need(event: Event, person: Person) -> Bool {
  event is :gave(_, thing, who) | :took(who, thing)
    and who == person
    and needed_thing(person) == thing
}

fn were_you_at(mind: Mind, moment: Memory) -> Bool {
  mind.memories.any(memory => {
    memory.event is :present(:you, _) and memory.is_same_scene(moment)
  })
}

pub fn wishes_granted(mind: Mind) -> List<Memory> {
  mind.memories.filter(memory => memory.event is :enjoyed(who, _) and who == mind.person)
}

// Someone comes to prefer the loop by sleeping on a perfect day, with nothing to look forward to.
pub fn stance(mind: Mind, today: Int) -> Stance {
  claim (result == :asleep) == not mind.is_awake
  claim (result == :ready) == (mind.is_awake and has_what_they_need(mind))
  claim (result == :prefers_the_loop) == prefers_the_loop(mind, today)

  if not mind.is_awake { return :asleep }
  if is_ready(mind) { return :ready }
  if wishes_granted(mind).any(memory => memory.day < today) { :prefers_the_loop } else { :restless }
}

pub fn Stance.is_willing(self) -> Bool { self is :restless | :ready }

pub fn accepts(person: Person, stance: Stance, thing: Thing) -> Bool {
  // Nobody turns down what would make them ready, so anyone can be won back from the loop.
  claim if (person, thing) is (:mara, :flowers)
      | (:tobias, :letter)
      | (:pip, :cake)
      | (:bram, :tin) {
    result
  }

  if stance.is_willing() or needed_thing(person) == thing { return true }
  if wish(person)?.thing == thing { return true }
  stance == :asleep and (person, thing) is (:bram | :pip, :loaf) | (:tobias, :oil)
}
