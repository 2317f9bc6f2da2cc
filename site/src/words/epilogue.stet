// What Wednesday is like for each resident.
import ../rules/cast { Person }
import ../rules/ending { Fate }
import ../rules/stage { Spot }

pub table fate_label(fate: Fate) -> Str {
  :ready_asleep     => "Ready, and never knew"
  :ready_awake      => "Ready, and remembers"
  :unaware          => "Not ready, and never knew"
  :unfinished       => "Not ready, and remembers"
  :prefers_the_loop => "Wanted to stay"
}

pub table closing_line(ready: Int) -> Str {
  ..=0  => "You got your Wednesday. It's hard to say that anyone else did."
  1..=3 => "The fog lifts on a town that's mostly where you found it."
  4..=6 => "It's a better Wednesday than the one that was coming. You think about the others on the ferry."
  else  => "Nobody is left behind in Tuesday. You miss the ferry on purpose."
}

pub table epilogue(person: Person, fate: Fate, tin: Spot) -> Str {
  :mara   | :ready_asleep or :ready_awake | _          => "She knows what Ines has been trying to say. The bakery opens at nine, and the town survives."
  :mara   | :unaware or :unfinished       | _          => "The alarm goes at four. At noon she keeps one bun back, and doesn't ask herself why."
  :mara   | :prefers_the_loop             | _          => "She has read the ending many times, on a warm beach. At four she lights the ovens, and doesn't wish you good morning."

  :ines   | :ready_asleep or :ready_awake | _          => "She has said it once, so she can say it again. The first sailing leaves late, with the wall of the chapel picked bare."
  :ines   | _                             | _          => "She takes the ferry out on time, rehearsing a sentence that she's had ready for eleven years."

  :felix  | :ready_asleep or :ready_awake | _          => "A card appears in the post office window: FIDDLE, SATURDAYS, THE SLACK WATER. Wrong notes included."
  :felix  | :unaware or :unfinished       | _          => "He does his round, whistling very quietly, and stops when anyone comes near."
  :felix  | :prefers_the_loop             | _          => "He was magnificent, as long as nobody would remember. The fiddle goes back in the cupboard."

  :tobias | :ready_asleep or :ready_awake | _          => "He hands the keys to the electricians, and boards the ferry with one trunk. There's a spare room waiting."
  :tobias | :unaware or :unfinished       | _          => "He sits on his trunk while they fit the new lamp. He supposes that his daughter has been busy."
  :tobias | :prefers_the_loop             | _          => "He'd have kept that light forever. He watches the sunset from the bottom of the steps, where it isn't the same."

  :agnes  | :ready_asleep or :ready_awake | _          => "The vet comes at nine. She has had the afternoons that she needed, and she's able to hold Bosun's head and tell him about them."
  :agnes  | :unaware or :unfinished       | _          => "The vet comes at nine. She keeps thinking that she'd only have needed a little longer."
  :agnes  | :prefers_the_loop             | _          => "The vet comes at nine. She had asked you for three afternoons. She doesn't mention it, then or ever."

  :pip    | :ready_asleep or :ready_awake | _          => "He wakes up ten, and does a very bad job of looking surprised."
  :pip    | :unaware or :unfinished       | _          => "He's so sure that everyone has forgotten that he hides on the beach, and misses his own party."
  :pip    | :prefers_the_loop             | _          => "He's ten, and there's no wind. He tells everyone that nine was better."

  :bram   | :ready_asleep or :ready_awake | _          => "He's on the telephone when the bank opens, with his father's tin on his knees. He's wearing a scarf."
  :bram   | :unaware or :unfinished       | :hidden(_) => "The bank's man is polite about it. Behind a brick in the mill, four hundred and six pounds go on waiting."
  :bram   | :unaware or :unfinished       | _          => "The bank's man is polite about it. Four hundred and six pounds came to light at the mill on Tuesday, and never reached him."
  :bram   | :prefers_the_loop             | _          => "He signs the yard over with a fish hook still in his cuff, and says that you might have asked."

  :you    | _                             | _          => ""
}
