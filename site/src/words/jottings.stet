// What you write in your notebook about people and things.
import ../rules/cast { Person, clock }
import ../rules/memory { Memory }

pub table longing(person: Person) -> Str {
  :mara   => "The novel, on the beach at noon."
  :ines   => "To give Mara a posy."
  :felix  => "His fiddle, at the inn at 8 pm."
  :tobias => "His spyglass, at the lighthouse at 8 pm."
  :agnes  => "Bosun's red ball, on the beach at 4 pm."
  :pip    => "His kite, at the lighthouse at 2 pm."
  :bram   => "His fishing rod, at the tide mill at 4 pm."
  :you    => "Wednesday."
}

pub table need(person: Person) -> Str {
  :mara   => "A posy, so long as it comes from Ines."
  :ines   => "To stop putting it off."
  :felix  => "To play with you in the room."
  :tobias => "A letter from his daughter, in his own hands."
  :agnes  => "Three of those afternoons, and to remember them."
  :pip    => "A birthday cake, in his own hands."
  :bram   => "His father's savings tin, in his own hands."
  :you    => "Two more who remember."
}

pub fn clue_words(clue: Memory) -> Text {
  when = "{clue.place.phrase} at {clock(clue.hour)}"
  match clue.event {
    :uncovered(..) => "Hidden {clue.place.phrase}. You can uncover it at any hour."
    :offered(who, _, price) => "{who.title} offered it in return for a {price.title}."
    :set_out(who, _) => "{who.title} set it out {when}."
    :carried(who, _) => "{who.title} had it {when}."
    else => "It was lying {when}."
  }
}
