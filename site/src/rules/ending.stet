// Who was ready for Wednesday.
import ./cast { Person, residents }
import ./heart { has_what_they_need, prefers_the_loop }
import ./town { Town }

pub type Fate = ready_asleep | ready_awake | unaware | unfinished | prefers_the_loop

pub fn Fate.is_ready(self) -> Bool { self is :ready_asleep | :ready_awake }

pub fn fate(town: Town, person: Person) -> Fate {
  claim (result is :ready_asleep | :ready_awake) == has_what_they_need(town.mind(person))
  claim (result == :prefers_the_loop) == prefers_the_loop(town.mind(person), town.day)

  // Only a sleeper is said never to have known.
  claim (result is :ready_asleep | :unaware) == not town.is_awake(person)

  match town.stance(person) {
    :asleep => if heart.is_ready(town.mind(person)) { :ready_asleep } else { :unaware }
    :restless => :unfinished
    :prefers_the_loop => :prefers_the_loop
    :ready => :ready_awake
  }
}

pub fn ready_count(town: Town) -> Int {
  claim result
    == Person.all.count(person => person != :you and has_what_they_need(town.mind(person)))

  residents.count(person => fate(town, person).is_ready())
}
