// The whole town as the hours pass. This is the only place where events reach minds.
import ./cast { Hour, Person, Place, Thing, last_hour, residents }
import ./heart { Stance }
import ./memory { Event, Memory }
import ./mind { Mind, keeps, knows, woken }
import ./notebook
import ./planner
import ./recall { Recall }
import ./routines { routine }
import ./sleeper { was_surprised_before }
import ./specs/facts { fits, is_in_sight }
import ./specs/hours { is_dawn, is_later_that_hour, nobody_forgets }
import ./specs/plans { has_arisen, is_their_own }
import ./specs/pockets {
  all_know_their_pockets, nobody_imagines_things, nobody_loses_track, seems_to_hold,
  taking_comes_last, those_there_keep_track,
}
import ./specs/tasks {
  all_that_is_gained_is_firsthand, is_witnessed_just_as_done, no_sleeper_refuses_what_they_missed,
  the_thing_goes_where_it_should,
}
import ./specs/witnesses {
  all_is_firsthand, all_is_firsthand_or_told, everyone_has_noticed, firsthand, has_seen_the_sights,
  has_the_notes, nothing_moves_unseen, only_the_talk_is_seen, only_those_there_remember,
  only_you_have_changed, seen_on, the_past_stands, took_in, took_in_one_talk,
}
import ./stage { Stage }
import ./step { Favor, Step, Task, turn }
import ./story { Story }
import ./worry { differs_only_in_words, relieve }

pub type Town {
  pub readonly day: Int,
  pub readonly hour: Hour,
  pub readonly stage: Stage,
  minds: List<Mind>,
}
  claim @minds.size == Person.all.size
  claim every person: Person { @minds[Int(person)].person == person }
  // A sleeper remembers nothing of any other day, and is never told anything.
  claim every mind in @minds {
    mind.is_awake or every memory in mind.memories { memory.day == @day and not memory.is_hearsay }
  }
  // A sleeper is on their routine, unless something surprised them at an earlier hour.
  claim every mind in @minds {
    mind.is_awake
      or differs_only_in_words(@stage.step(mind.person), routine(mind.person)[@hour])
      or was_surprised_before(mind, @hour)
  }
  // Nobody is at a station without having promised to be, today.
  claim every mind in @minds {
    if mind.is_awake and @stage.step(mind.person).reason is :station(station) {
      any memory in mind.memories {
        memory.day == @day and memory.event == :promised(mind.person, :keep(station))
      }
    }
  }
  // Whoever was seen this hour is still there, and for the same reason.
  claim every mind in @minds {
    every memory in mind.memories {
      is_now = not memory.is_hearsay and memory.day == @day and memory.hour == @hour
      if is_now and memory.event is :present(..) { is_in_sight(memory.event, memory.place, @stage) }
    }
  }
  // Nobody has news that could outrank what a sleeper would tell you now.
  claim every mind in @minds {
    every memory in mind.memories { has_arisen(memory, @minds, @day, @hour) }
  }

pub fn Town.new() -> Town {
  claim everyone_has_noticed(result) and all_know_their_pockets(result)
  claim result.day == 1 and is_dawn(result)
  claim every person: Person { result.is_awake(person) == (person == :you) }

  minds = Person.all.map(person => Mind(person))
  var town = Town { day: 1, hour: 0, stage: Stage(choose_steps(minds, 1, 0, :inn)), minds }
  proof pockets.nobody_has_seen_a_thing(town)
  town.look_around()
  town
}

pub fn Town.mind(self, person: Person) -> read Mind { @minds[Int(person)] }
pub fn Town.is_awake(self, person: Person) -> Bool { @mind(person).is_awake }
pub fn Town.stance(self, person: Person) -> Stance { heart.stance(@mind(person), @day) }
pub fn Town.here(self) -> Place { @stage.place(:you) }

// Someone's thoughts about the coming hour.
pub fn Town.outlook(self, person: Person) -> Recall {
  Recall { mind: @mind(person), day: @day, hour: min(@hour + 1, last_hour) }
}

pub fn Town.is_with_you(self, person: Person) -> Bool {
  person != :you and @stage.place(person) == @here()
}

pub fn Town.will_help(self, person: Person) -> Bool {
  @is_with_you(person) and @stance(person).is_willing()
}

pub fn Town.would_take(self, person: Person, thing: Thing) -> Bool {
  // So nobody turns down the thing that they need.
  claim result or not heart.accepts(person, @stance(person), thing)

  heart.accepts(person, @stance(person), thing) or sleeper.has_missed(@mind(person), thing)
}

// You're a stranger here, so you only find a hidden thing if you know of its being found before.
pub fn Town.is_within_reach(self, thing: Thing) -> Bool {
  if @stage.spot(thing) == :lying(@here()) { return true }
  @stage.spot(thing) == :hidden(@here())
    and @mind(:you).memories.any(memory => memory.event is :uncovered(_, it) and it == thing)
}

// Lets two hours pass, with you at this place.
pub fn Town.go(edit self, place: Place) {
  require @hour < last_hour
  claim @day == old @day and @hour == old @hour + 1 and @here() == place
  claim nobody_forgets(old self, self) and all_is_firsthand(old self, self)
  claim everyone_has_noticed(self) and nothing_moves_unseen(old self, self)
  claim the_past_stands(old self, self) and nobody_loses_track(old self, self)

  // What a resident does next depends on their own mind and the time, and on nothing else.
  claim every person: Person {
    person == :you or is_their_own(@stage.step(person), (old self).mind(person), @day, @hour)
  }

  // Each of them then does the task that they came for.
  claim every person in residents {
    Town.perform(who: person, task: @stage.step(person).task) called
  }

  claim Town.perform.calls.size == residents.size

  @hour += 1
  @stage.send_everyone(choose_steps(@minds, @day, @hour, place))
  @look_around()
  @do_tasks()
}

// Nobody has a task at 6 am, so each day opens with every thing untouched.
pub fn Town.begin_again(edit self, chosen: Person?) {
  claim @day == old @day + 1 and is_dawn(self)
  claim the_past_stands(old self, self) and all_know_their_pockets(self)
  claim all_is_firsthand(old self, self) and everyone_has_noticed(self)
  claim every person: Person {
    @is_awake(person) == ((old self).is_awake(person) or chosen == person)
  }

  // The wakened keep their memories, and the day's first step comes from those alone.
  claim every person: Person {
    last_night = (old self).mind(person)
    if @is_awake(person) {
      keeps(last_night, @mind(person))
        and (person == :you or is_their_own(@stage.step(person), woken(last_night), @day, 0))
    }
  }

  @day += 1
  @hour = 0
  for edit mind in @minds { mind.pass_midnight(chosen == mind.person) }
  @stage = Stage(choose_steps(@minds, @day, @hour, :inn))
  proof pockets.nobody_has_seen_a_thing(self)
  @look_around()
}

fn choose_steps(minds: [Mind], day: Int, hour: Hour, your_place: Place) -> List<Step> {
  yours = Step { place: your_place, reason: :own_choice }
  minds.map(mind => if mind.person == :you { yours } else { decide(mind, day, hour) })
}

fn decide(mind: Mind, day: Int, hour: Hour) -> Step {
  step = if mind.is_awake {
    planner.next_step(Recall { mind, day, hour })
  } else {
    sleeper.next_step(mind, hour)
  }

  relieve(step, day, hour, mind.memories)
}

fn Town.look_around(edit self) {
  claim all_know_their_pockets(self) or not nobody_imagines_things(old self)
  claim is_later_that_hour(old self, self) and @stage == old @stage
  claim all_is_firsthand(old self, self) and everyone_has_noticed(self)
  claim every person: Person {
    every memory in @mind(person).memories {
      (old self).mind(person).memories.has(memory)
        or is_in_sight(memory.event, memory.place, @stage)
    }
  }

  for index, place in Place.all {
    // Those at the places done so far have seen what's there, and so know what's in their pockets.
    invariant every person: Person {
      if Int(@stage.place(person)) < index { has_seen_the_sights(person, self) }
    }

    invariant not nobody_imagines_things(old self) or every person: Person {
      every thing: Thing {
        if Int(@stage.place(person)) < index {
          seems_to_hold(person, thing, self) == @stage.holds(person, thing)
        } else {
          seems_to_hold(person, thing, self) == seems_to_hold(person, thing, old self)
        }
      }
    }

    @witness(place, @stage.sights(place))
  }
}

fn Town.do_tasks(edit self) {
  claim is_later_that_hour(old self, self) and nobody_loses_track(old self, self)
  claim all_is_firsthand(old self, self) and nothing_moves_unseen(old self, self)

  claim every person in residents {
    Town.perform(who: person, task: @stage.step(person).task) called
  }

  claim Town.perform.calls.size == residents.size

  for person in residents.sorted_by(person => turn(@stage.step(person).task)) {
    @perform(person, @stage.step(person).task)
  }
}

pub fn Town.perform(edit self, who: Person, task: Task) {
  claim is_later_that_hour(old self, self) and nobody_loses_track(old self, self)
  claim all_is_firsthand(old self, self) and nothing_moves_unseen(old self, self)
  claim everyone_has_noticed(self) or not everyone_has_noticed(old self)
  claim is_witnessed_just_as_done(who, task, old self, self)
  claim all_that_is_gained_is_firsthand(old self, self)
  claim the_thing_goes_where_it_should(who, task, old self, self)
  claim no_sleeper_refuses_what_they_missed(who, task, old self, self)

  is_welcome = task is :hand(thing, to) and @would_take(to, thing)
  events = @stage.perform(who, task, is_welcome)
  @witness(@stage.place(who), events)
}

// A sleeper tells you how they mean to spend the day, and a helper compares notes with you.
pub fn Town.talk_to(edit self, person: Person) {
  proved require @is_with_you(person)
  claim is_later_that_hour(old self, self) and nobody_loses_track(old self, self)
  claim every thing: Thing { @stage.spot(thing) == (old @stage).spot(thing) }
  claim only_the_talk_is_seen(person, old self, self)

  // Nobody but the two of you is told anything, and each hears only what the other knew.
  claim all_is_firsthand_or_told(person, old self, self)
  claim if (old self).will_help(person) {
    has_the_notes(@mind(:you), (old self).mind(person))
      and has_the_notes(@mind(person), (old self).mind(:you))
  }

  // This is what a sleeper's next greeting goes by.
  claim @is_awake(person) or took_in_one_talk((old self).mind(person), @mind(person), @hour)

  // Whatever you'd heard before, your timetable now has the steps that the sleeper is set to take.
  claim @is_awake(person) or every hour in @hour + 1..=last_hour {
    notebook.expected_place(@mind(:you), person, hour)
      == sleeper.next_step(@mind(person), hour).place
  }

  stance = @stance(person)
  @witness(@here(), [:talked(person, stance)])
  if stance == :asleep {
    @perform(person, :offer_swap)

    // So far the talk has only been seen, and what's told next reaches nobody but you.
    prove took_in_one_talk((old self).mind(person), @mind(person), @hour)
    prove all_is_firsthand(old self, self) and only_the_talk_is_seen(person, old self, self)

    @tell(:you, sleeper.plans(@mind(person), @day, @hour))
    proof plans.the_timetable_follows_them(self, person)
  } else if stance.is_willing() {
    @tell(:you, @mind(person).notes())
    @tell(person, @mind(:you).notes())
  }
}

// Nobody witnesses the telling, so no mind changes but yours.
pub fn Town.hear_story(edit self, person: Person) -> Story {
  proved require @is_with_you(person) and @is_awake(person)
  claim result == Story((old self).mind(person), @day, @hour)
  claim is_later_that_hour(old self, self) and nobody_loses_track(old self, self)
  claim only_you_have_changed(old self, self)
  claim took_in(result, (old self).mind(:you), @mind(:you))

  story = Story(@mind(person), @day, @hour)
  @tell(:you, story.news())
  story
}

pub fn Town.get_promise(edit self, person: Person, favor: Favor) {
  proved require @is_with_you(person)
  claim is_later_that_hour(old self, self) and @stage == old @stage
  claim all_is_firsthand(old self, self) and nobody_loses_track(old self, self)

  // Everyone who's there hears the promise, and nobody else does.
  claim every other: Person {
    heard = firsthand(:promised(person, favor), other, self)
    @mind(other).memories
      == (old self).mind(other).memories + if @stage.place(other) == @here() { [heard] } else { [] }
  }

  @witness(@here(), [:promised(person, favor)])
}

fn Town.tell(edit self, listener: Person, take told: List<Memory>) {
  proved require @is_awake(listener)
  proved require every memory in told { has_arisen(memory, @minds, @day, @hour) }
  claim is_later_that_hour(old self, self) and @stage == old @stage
  claim every person: Person {
    person == listener or @mind(person) == (old self).mind(person)
  }

  claim every person: Person {
    seen_on(@mind(person), @day) == seen_on((old self).mind(person), @day)
  }

  claim every it in told { knows(@mind(listener), it) }
  claim every memory in @mind(listener).memories {
    (old self).mind(listener).memories.has(memory)
      or (not knows((old self).mind(listener), memory)
        and any it in told { Memory { ..it, is_hearsay: true } == memory })
  }

  @minds[Int(listener)].hear(told)
}

fn Town.witness(edit self, place: Place, events: [Event]) {
  // Whoever reports something has to show that it fits what's there, and ends as things stand.
  proved require every event in events { fits(event, place, @stage) }
  proved require taking_comes_last(events, @stage)
  claim is_later_that_hour(old self, self) and @stage == old @stage
  claim only_those_there_remember(place, events, old self, self)
  claim those_there_keep_track(place, events, old self, self) by {
    pockets.seeing_is_knowing(place, events, old self, self)
  }

  memories = events.map(event => Memory { day: @day, hour: @hour, place, event })
  for edit mind in @minds {
    if @stage.place(mind.person) == place { mind.remember(memories) }
  }
}
