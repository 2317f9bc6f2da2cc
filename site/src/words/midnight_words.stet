// What's said at the turn of the night.
import ../rules/cast { Person, Station }

pub table outcome(station: Station, is_done: Bool) -> Str {
  :lamp | true  => "The lamp blazes out."
  :lamp | false => "The lamp stays dark."
  :bell | true  => "The bell rings twelve."
  :bell | false => "The bell is silent."
  :gate | true  => "The tide gate groans open."
  :gate | false => "The tide gate stays shut."
}

// What the town stands to lose if this person stops being predictable.
pub table cost_of_waking(person: Person) -> Str {
  :mara   => "Nobody else bakes."
  :ines   => "Nobody else unloads the ferry."
  :felix  => "His round links half the town."
  :tobias => "Today is his last day as keeper."
  :agnes  => "She has a reason to dread tomorrow."
  :pip    => "He digs things up, and is easily distracted."
  :bram   => "He'd stop working if the bank never opened."
  :you    => ""
}
