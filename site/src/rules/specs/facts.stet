// What makes an event true. Only claims use this, and it's written event by event, so that it
// shares no steps with the code that it judges.
import ../cast { Person, Place, Thing }
import ../memory { Event }
import ../stage { Spot, Stage }
import ../step { Task }

// Whether this is there to be seen by someone who arrives at a place. A hidden thing never is.
pub spec fn is_in_sight(event: Event, place: Place, stage: Stage) -> Bool {
  match event {
    :present(who, reason) => stage.place(who) == place and stage.step(who).reason == reason
    :lay(thing) => stage.spot(thing) == :lying(place)
    :carried(who, thing) => stage.place(who) == place and stage.spot(thing) == :held(who)
    else => false
  }
}

// Whether this comes of someone's task, when the town stands like this beforehand.
pub spec fn comes_of(
  event: Event,
  who: Person,
  task: Task,
  is_welcome: Bool,
  stage: Stage,
) -> Bool {
  here = stage.place(who)
  match event {
    :set_out(doer, thing) => {
      doer == who
        and ((task == :make(thing) and stage.spot(thing) == :unmade)
          or (task == :leave(thing) and stage.spot(thing) == :held(who)))
    }
    :uncovered(doer, thing) => {
      doer == who
        and (task == :uncover(thing) or task == :fetch(thing))
        and stage.spot(thing) == :hidden(here)
    }
    :took(doer, thing) => doer == who and can_take(thing, task, here, stage)
    :missed(doer, thing) => doer == who and is_missing(thing, who, task, stage)
    :gave(giver, thing, to) => {
      is_gift = giver == who and is_offered(thing, who, to, task, stage)
      is_swap = (giver, thing, to) == (:bram, :clapper, who)
        and stage.spot(:clapper) == :held(:bram)
        and is_offered(:loaf, who, :bram, task, stage)
      is_welcome and (is_gift or is_swap)
    }
    :declined(to, thing, from) => {
      not is_welcome and from == who and is_offered(thing, who, to, task, stage)
    }
    :stood_up(doer, by) => {
      has_a_gift = task is :hand(thing, to) and to == by and stage.spot(thing) == :held(who)
      doer == who and (task == :meet(by) or has_a_gift) and stage.place(by) != here
    }
    :offered(:bram, :clapper, :loaf) => {
      who == :bram and task == :offer_swap and stage.spot(:clapper) == :held(:bram)
    }
    :enjoyed(doer, thing) =>
      doer == who and task == :enjoy(thing) and stage.spot(thing) == :held(who)
    else => false
  }
}

spec fn can_take(thing: Thing, task: Task, here: Place, stage: Stage) -> Bool {
  if stage.spot(thing) == :hidden(here) { return task == :fetch(thing) }
  stage.spot(thing) == :lying(here) and (task == :fetch(thing) or task == :pick_up(thing))
}

spec fn is_missing(thing: Thing, who: Person, task: Task, stage: Stage) -> Bool {
  here = stage.place(who)
  if task == :uncover(thing) { return stage.spot(thing) != :hidden(here) }
  (task == :wait_for(thing) or task == :pick_up(thing) or task == :fetch(thing))
    and stage.spot(thing) != :held(who)
    and not can_take(thing, task, here, stage)
}

spec fn is_offered(thing: Thing, who: Person, to: Person, task: Task, stage: Stage) -> Bool {
  task == :hand(thing, to)
    and stage.spot(thing) == :held(who)
    and stage.place(to) == stage.place(who)
}

// Where an event at this place puts a thing, if it moves that thing at all.
pub spec fn destination(event: Event, place: Place, thing: Thing) -> Spot? {
  match event {
    :set_out(_, it) | :uncovered(_, it) if it == thing => :lying(place)
    :took(who, it) | :gave(_, it, who) if it == thing => :held(who)
    else => none
  }
}

// The part of town that a thing is in, whether it's lying there, hidden or carried.
pub spec fn whereabouts(thing: Thing, stage: Stage) -> Place? {
  match stage.spot(thing) {
    :unmade => none
    :lying(place) | :hidden(place) => place
    :held(person) => stage.place(person)
  }
}

// Whether the town looks as it would if this had just happened at a place.
pub spec fn fits(event: Event, place: Place, stage: Stage) -> Bool {
  match event {
    :present(..) | :lay(_) | :carried(..) => is_in_sight(event, place, stage)
    :set_out(who, thing) => stage.place(who) == place and stage.spot(thing) == :lying(place)
    :uncovered(who, thing) => {
      stage.place(who) == place and (stage.spot(thing) == :lying(place) or stage.holds(who, thing))
    }
    :took(who, thing) | :offered(who, thing, _) | :enjoyed(who, thing) => {
      stage.place(who) == place and stage.holds(who, thing)
    }
    :gave(other, thing, holder) | :declined(other, thing, holder) => {
      stage.place(other) == place and stage.place(holder) == place and stage.holds(holder, thing)
    }
    :stood_up(who, by) => stage.place(who) == place and stage.place(by) != place
    :missed(who, _) | :promised(who, _) | :talked(who, _) => stage.place(who) == place
    // A plan is only ever told.
    :expected(..) => false
  }
}
