// Who was ready for Wednesday.
import ./cast { Person, residents }
import ./heart
import ./town { Town }

pub type Fate = ready_asleep | ready_awake | unaware | unfinished | dragged

pub fn Fate.is_ready(self) -> Bool { self is :ready_asleep | :ready_awake }

pub fn fate(town: Town, person: Person) -> Fate {
  match town.stance(person) {
    :asleep => if heart.is_ready(town.mind(person)) { :ready_asleep } else { :unaware }
    :restless => :unfinished
    :lingering => :dragged
    :ready => :ready_awake
  }
}

pub fn ready_count(town: Town) -> Int { residents.count(person => fate(town, person).is_ready()) }
