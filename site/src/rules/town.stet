// The whole town as the hours pass. This is the only place where events reach minds.
import ./cast { Hour, Person, Place, Thing, last_hour, residents }
import ./heart { Stance }
import ./memory { Event, Memory }
import ./mind { Mind }
import ./planner
import ./recall { Recall }
import ./sleeper
import ./stage { Stage }
import ./step { Favor, Step, Task, turn }

pub type Town {
  pub readonly day: Int,
  pub readonly hour: Hour,
  pub readonly stage: Stage,
  minds: List<Mind>,
}
  claim @minds.size == Person.all.size
  claim every index, mind in @minds { Int(mind.person) == index }

pub fn Town.new() -> Town {
  var town = Town { day: 1, hour: 0, stage: Stage(), minds: Person.all.map(person => Mind(person)) }
  town.live_hour(:inn)
  town
}

pub fn Town.mind(self, person: Person) -> read Mind { @minds[Int(person)] }
pub fn Town.stance(self, person: Person) -> Stance { heart.stance(@mind(person), @day) }
pub fn Town.here(self) -> Place { @stage.place(:you) }

pub fn Town.is_awake(self, person: Person) -> Bool { @mind(person).is_awake }

// Someone's thoughts about the coming hour.
pub fn Town.outlook(self, person: Person) -> Recall {
  Recall { mind: @mind(person), day: @day, hour: min(@hour + 1, last_hour) }
}

pub fn Town.is_with_you(self, person: Person) -> Bool {
  person != :you and @stage.place(person) == @here()
}

pub fn Town.will_help(self, person: Person) -> Bool {
  @is_with_you(person) and @stance(person).is_willing()
}

// You're a stranger here, so you only find a hidden thing if you know of its being found before.
pub fn Town.is_within_reach(self, thing: Thing) -> Bool {
  if @stage.spot(thing) == :lying(@here()) { return true }
  @stage.spot(thing) == :hidden(@here())
    and @mind(:you).memories.any(memory => memory.event is :uncovered(_, it) and it == thing)
}

// Lets two hours pass, with you at this place.
pub fn Town.go(edit self, place: Place) {
  require @hour < last_hour

  @hour += 1
  @live_hour(place)
}

pub fn Town.begin_again(edit self, chosen: Person?) {
  @reset(chosen)
  @live_hour(:inn)
}

fn Town.reset(edit self, chosen: Person?) {
  @day += 1
  @hour = 0
  @stage = Stage()
  for edit mind in @minds { mind.pass_midnight(chosen == mind.person) }
}

fn Town.live_hour(edit self, your_place: Place) {
  @stage.send(:you, Step { place: your_place, reason: :own_choice })
  for person in residents { @stage.send(person, decide(@mind(person), @day, @hour)) }
  for place in Place.all { @witness(place, @stage.sights(place)) }
  for person in residents.sorted_by(person => turn(@stage.step(person).task)) {
    @perform(person, @stage.step(person).task)
  }
}

fn decide(mind: Mind, day: Int, hour: Hour) -> Step {
  if mind.is_awake {
    planner.next_step(Recall { mind, day, hour })
  } else {
    sleeper.next_step(mind, hour)
  }
}

pub fn Town.perform(edit self, who: Person, task: Task) {
  is_welcome = task is :hand(thing, to) and heart.accepts(to, @stance(to), thing)
  events = @stage.perform(who, task, is_welcome)
  @witness(@stage.place(who), events)
}

// A sleeper tells you how they mean to spend the day, and a helper compares notes with you.
pub fn Town.talk_to(edit self, person: Person) {
  stance = @stance(person)
  @witness(@here(), [:talked(person, stance)])
  if stance == :asleep {
    @tell(:you, sleeper.plans(@mind(person), @day, @hour))
    @perform(person, :offer_swap)
  } else if stance.is_willing() {
    @tell(:you, @mind(person).notes())
    @tell(person, @mind(:you).notes())
  }
}

pub fn Town.get_promise(edit self, person: Person, favor: Favor) {
  @witness(@here(), [:promised(person, favor)])
}

fn Town.tell(edit self, listener: Person, take told: List<Memory>) {
  @minds[Int(listener)].hear(told)
}

fn Town.witness(edit self, place: Place, events: [Event]) {
  memories = events.map(event => Memory { day: @day, hour: @hour, place, event })
  for edit mind in @minds {
    if @stage.place(mind.person) == place { mind.remember(memories) }
  }
}
