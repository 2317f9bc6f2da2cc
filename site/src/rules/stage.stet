// The physical town: where everybody and everything is, and what a task does to that.
import ./cast { Person, Place, Thing }
import ./memory { Event }
import ./specs/facts { comes_of, destination, fits, is_in_sight, whereabouts }
import ./specs/pockets { locates, taking_comes_last }
import ./step { Step, Task }

pub type Spot = unmade | lying(Place) | hidden(Place) | held(Person)

pub table spot_at_dawn(thing: Thing) -> Spot {
  :oil           => :held(:ines)
  :clapper       => :held(:bram)
  :loaf or :cake => :unmade
  :crank         => :hidden(:beach)
  :letter        => :hidden(:post)
  :tin           => :hidden(:mill)
  :fiddle        => :hidden(:chapel)
  :ball          => :hidden(:yard)
  :flowers       => :lying(:chapel)
  :novel         => :lying(:inn)
  :spyglass      => :lying(:post)
  :kite          => :lying(:mill)
  :rod           => :lying(:quay)
}

// Each thing has just one spot, so nothing can be in two hands at once.
pub type Stage { pub readonly steps: Steps, spots: [Spot; 14] }

// What everyone is doing, in the order of `Person.all`.
pub type Steps = List<Step> where it.size == Person.all.size

pub fn Stage.new(take steps: Steps) -> Stage {
  claim result.steps == steps
  claim every thing: Thing { result.spot(thing) == spot_at_dawn(thing) }

  var spots: [Spot; 14] = [:unmade; 14]
  for index, thing in Thing.all { spots[index] = spot_at_dawn(thing) }
  Stage { steps, spots }
}

pub fn Stage.step(self, person: Person) -> Step { @steps[Int(person)] }
pub fn Stage.place(self, person: Person) -> Place { @step(person).place }
pub fn Stage.spot(self, thing: Thing) -> Spot { @spots[Int(thing)] }
pub fn Stage.holds(self, person: Person, thing: Thing) -> Bool { @spot(thing) == :held(person) }

pub fn Stage.people_at(self, place: Place) -> List<Person> {
  claim every person: Person { result.has(person) == (@place(person) == place) }

  Person.all.filter(person => @place(person) == place)
}

pub fn Stage.things(self, spot: Spot) -> List<Thing> {
  claim every thing: Thing { result.has(thing) == (@spot(thing) == spot) }

  Thing.all.filter(thing => @spot(thing) == spot)
}

pub fn Stage.send_everyone(edit self, take steps: Steps) { @steps = steps }

fn Stage.put(edit self, thing: Thing, spot: Spot) { @spots[Int(thing)] = spot }

// What anyone notices on arriving at a place.
pub fn Stage.sights(self, place: Place) -> List<Event> {
  claim every event in result { is_in_sight(event, place, self) }
  claim every event: Event { result.has(event) or not is_in_sight(event, place, self) }

  // So whatever is carried there is seen.
  claim every thing: Thing {
    if @spot(thing) is :held(holder) and @place(holder) == place {
      result.has(:carried(holder, thing)) and any event in result { locates(event, thing) }
    }
  }

  var events = @things(:lying(place)).map(thing => Event.lay(thing))
  company = @people_at(place)
  for index, person in company {
    invariant every thing: Thing { @spot(thing) != :lying(place) or events.has(:lay(thing)) }
    invariant every seen in company[..index] { events.has(:present(seen, @step(seen).reason)) }
    invariant every thing: Thing {
      if @spot(thing) is :held(seen) and company[..index].has(seen) {
        events.has(:carried(seen, thing))
      }
    }

    events.extend(@looks_of(person))
  }

  events
}

fn Stage.looks_of(self, person: Person) -> List<Event> {
  claim every event in result { is_in_sight(event, @place(person), self) }
  claim result.has(:present(person, @step(person).reason))
  claim every thing: Thing {
    not @holds(person, thing) or result.has(:carried(person, thing))
  }

  var events = @things(:held(person)).map(thing => Event.carried(person, thing))
  events.insert(0, :present(person, @step(person).reason))
  events
}

// Returns what those nearby see happen. `is_welcome` says whether a gift would be taken.
pub fn Stage.perform(edit self, who: Person, task: Task, is_welcome: Bool) -> List<Event> {
  claim @steps == old @steps

  // All that comes of the task is reported, and nothing else is.
  claim every event: Event {
    result.has(event) == comes_of(event, who, task, is_welcome, old self)
  }

  claim every event in result { fits(event, @place(who), self) }
  claim taking_comes_last(result, self)

  // Each thing ends up where the last report of it says, and stays put if there's none.
  claim every thing: Thing {
    moves = result.filter_map(event => destination(event, @place(who), thing))
    @spot(thing) == (moves.last() else (old self).spot(thing))
  }

  // So a thing only moves if a report says where to, and only those who are there gain or lose one.
  claim every thing: Thing {
    @spot(thing) == (old self).spot(thing)
      or any event in result { destination(event, @place(who), thing) == @spot(thing) }
  }

  claim every person: Person {
    every thing: Thing {
      @holds(person, thing) == (old self).holds(person, thing)
        or (@place(person) == @place(who) and any event in result { locates(event, thing) })
    }
  }

  // Whoever fetches a thing that's there gets it, and so does whoever accepts one.
  claim if task is :fetch(thing) and (old self).spot(thing) is :lying(place) | :hidden(place) {
    place != @place(who) or @holds(who, thing)
  }

  claim if task is :hand(thing, to) and (old self).holds(who, thing) and @place(to) == @place(who) {
    @holds(if is_welcome { to } else { who }, thing)
  }

  // Nothing is lost or hidden away, or taken out of another's hands, or moved across the town.
  claim every thing: Thing {
    before = (old self).spot(thing)
    @spot(thing) == before
      or (@spot(thing) is :lying(_) | :held(_)
        and whereabouts(thing, self) == @place(who)
        and (whereabouts(thing, old self) == @place(who) or task == :make(thing))
        and (before is not :held(_) or before == :held(who) or task == :hand(:loaf, to: :bram)))
  }

  match task {
    :idle => []
    :make(thing) => @set_out(who, thing, from: :unmade)
    :leave(thing) => @set_out(who, thing, from: :held(who))
    :uncover(thing) => @uncover(who, thing)
    :pick_up(thing) => @pick_up(who, thing)
    :fetch(thing) => @fetch(who, thing)
    :hand(thing, to) => @hand(who, thing, to, is_welcome)
    :wait_for(thing) => if @holds(who, thing) { [] } else { [:missed(who, thing)] }
    :meet(other) => if @place(other) == @place(who) { [] } else { [:stood_up(who, by: other)] }
    :offer_swap => @offer_swap(who)
    :enjoy(thing) => if @holds(who, thing) { [:enjoyed(who, thing)] } else { [] }
  }
}

fn Stage.set_out(edit self, who: Person, thing: Thing, from: Spot) -> List<Event> {
  if @spot(thing) != from { return [] }
  @put(thing, :lying(@place(who)))
  [:set_out(who, thing)]
}

fn Stage.uncover(edit self, who: Person, thing: Thing) -> List<Event> {
  if @spot(thing) != :hidden(@place(who)) { return [:missed(who, thing)] }
  @put(thing, :lying(@place(who)))
  [:uncovered(who, thing)]
}

fn Stage.pick_up(edit self, who: Person, thing: Thing) -> List<Event> {
  if @holds(who, thing) { return [] }
  if @spot(thing) != :lying(@place(who)) { return [:missed(who, thing)] }
  @put(thing, :held(who))
  [:took(who, thing)]
}

fn Stage.fetch(edit self, who: Person, thing: Thing) -> List<Event> {
  var events = List<Event>()
  if @spot(thing) == :hidden(@place(who)) { events = @uncover(who, thing) }
  events + @pick_up(who, thing)
}

fn Stage.hand(edit self, who: Person, thing: Thing, to: Person, is_welcome: Bool) -> List<Event> {
  if not @holds(who, thing) { return [] }
  if @place(to) != @place(who) { return [:stood_up(who, by: to)] }
  if not is_welcome { return [:declined(to, thing, from: who)] }

  @put(thing, :held(to))
  var events: List<Event> = [:gave(who, thing, to)]
  if @swap_on_offer(to) is some((reward, price)) and price == thing {
    @put(reward, :held(who))
    events.push(:gave(to, reward, to: who))
  }

  events
}

fn Stage.offer_swap(self, who: Person) -> List<Event> {
  (reward, price) = @swap_on_offer(who) else return []
  [:offered(who, reward, price)]
}

// Returns what someone would part with, and what they want for it.
fn Stage.swap_on_offer(self, who: Person) -> (Thing, Thing)? {
  if who == :bram and @holds(:bram, :clapper) { (:clapper, :loaf) } else { none }
}
