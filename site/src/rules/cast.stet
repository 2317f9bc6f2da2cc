// The people, places and things of Port Tarry, and the hours of its one day.
import json { Json }

// The day passes two hours at a time, so hour 0 is 6 am and hour 8 is 10 pm.
pub const last_hour = 8
pub type Hour = Int where 0 <= it <= last_hour

pub table Person | title: Str | trade: Str {
  you            | "You"      | "a visitor"
  mara           | "Mara"     | "the baker"
  ines           | "Ines"     | "the ferry captain"
  felix          | "Felix"    | "the postman"
  tobias         | "Tobias"   | "the lighthouse keeper"
  agnes          | "Agnes"    | "the retired doctor"
  pip            | "Pip"      | "the innkeeper's boy"
  bram           | "Bram"     | "the boatwright"
}

pub const residents: List<Person> = Person.all.filter(person => person != :you)

pub table Place | title: Str    | phrase: Str {
  inn           | "Inn"         | "at the inn"
  bakery        | "Bakery"      | "at the bakery"
  post          | "Post office" | "at the post office"
  chapel        | "Chapel"      | "at the chapel"
  quay          | "Quay"        | "on the quay"
  yard          | "Boatyard"    | "at the boatyard"
  mill          | "Tide mill"   | "at the tide mill"
  beach         | "Beach"       | "on the beach"
  lighthouse    | "Lighthouse"  | "at the lighthouse"
}

pub table Thing | title: Str = name {
  oil           | "lamp oil"
  clapper       | "bell clapper"
  crank         | "gate crank"
  loaf
  cake          | "birthday cake"
  letter
  tin           | "savings tin"
  flowers       | "posy"
  novel
  fiddle
  spyglass
  ball          | "red ball"
  kite
  rod           | "fishing rod"
}

// The three jobs that end the loop, if they're all done on the stroke of midnight.
pub table Station | place: Place | thing: Thing | job: Str             | job_done: Str {
  lamp            | :lighthouse  | :oil         | "light the lamp"     | "lit the lamp"
  bell            | :chapel      | :clapper     | "ring the bell"      | "rang the bell"
  gate            | :mill        | :crank       | "open the tide gate" | "opened the gate"
}

pub Person is Json
pub Place is Json
pub Thing is Json
pub Station is Json

pub fn clock(hour: Hour) -> Text {
  on_the_dial = 6 + 2 * hour
  if on_the_dial < 12 { return "{on_the_dial} am" }
  if on_the_dial == 12 { "noon" } else { "{on_the_dial - 12} pm" }
}

test clock {
  0 => "6 am"
  2 => "10 am"
  3 => "noon"
  4 => "2 pm"
  8 => "10 pm"
}
