// What the residents say. Each one's talk hints at their wish, and at what would make them ready.
import ../rules/cast { Person, Thing, clock }
import ../rules/greeting { Greeting }
import ../rules/heart { Stance }

pub fn greet(greeting: Greeting, today: Int) -> Text {
  match greeting {
    :no_change => "As I told you, nothing's changed."
    :change_of_plan(place, hour) => "Change of plan. I'll be {place.phrase} at {clock(hour)}."
    :last_talked(day, hour) if day == today => "We last talked at {clock(hour)}."
    :last_talked(day, hour) => "We last talked at {clock(hour)} on Tuesday no. {day}."
  }
}

pub table talk(person: Person, stance: Stance) -> Str {
  :mara   | :asleep                        => "Twenty years of four o'clock starts. One noon on the beach with that novel from the inn is all I ask. Has Ines said anything about me? No reason."
  :mara   | :restless                      => "So the ovens can stay cold, and it won't matter? I'll help. But that novel is calling, and nobody ever brought me flowers for staying."
  :mara   | :prefers_the_loop              => "I've had a day off, and I can have it forever. What's on Wednesday but dough? It's not as if Ines is ever going to turn up with flowers."
  :mara   | :ready                         => "She's asked me to dinner. Tomorrow. I've never wanted a tomorrow so much."

  :ines   | :asleep                        => "No sailings in this fog. There are sea pinks on the chapel wall, and someone ought to take Mara a posy. If it were put in my hand, I might."
  :ines   | :restless or :prefers_the_loop => "If nothing counts, I've no excuse left. I'll help you, but the first chance I get, I'm taking Mara a posy."
  :ines   | :ready                         => "Eleven years to say one sentence, and she said yes before I'd finished it."

  :felix  | :asleep                        => "I left my fiddle in the chapel after a wedding, and was too shy to ask for it. I'd play the inn at eight, if I knew you'd come and listen."
  :felix  | :restless                      => "A whole inn that forgets every wrong note! If I can find my fiddle I'll play at eight. You'd remember, of course. That's the frightening part."
  :felix  | :prefers_the_loop              => "I play the inn at eight every night, and by morning it never happened. It's perfectly safe. So please don't come and listen."
  :felix  | :ready                         => "You heard it, wrong notes and all, and the roof stayed on. I might try Saturdays."

  :tobias | :asleep                        => "They fit an electric lamp tomorrow, and I've nowhere to go. I wrote to my daughter, but no letter's come. I'd like one last sunset, if I could find my spyglass."
  :tobias | :restless                      => "My last day, over and over. I'll help, it's my duty. But if no letter's coming from my daughter, a man might as well find his spyglass."
  :tobias | :prefers_the_loop              => "As long as it's Tuesday, I'm the keeper. Put one letter in my hand that says I'm wanted somewhere else, and I'll think again."
  :tobias | :ready                         => "She's painted the spare room. It looks out on a canal, but I daresay that's water."

  :agnes  | :asleep                        => "The vet comes tomorrow, and Bosun is having such a good day. If only he hadn't lost his red ball. Though one afternoon wouldn't be enough. I'd need to remember three."
  :agnes  | :restless                      => "You're telling me that he has today again. I'll help, but I'm going to find that red ball, and you should know that I may not want to stop."
  :agnes  | :prefers_the_loop              => "Not yet. I know what I'm doing, and I know it's selfish. Give us three good afternoons, and don't ask me before."
  :agnes  | :ready                         => "Three perfect afternoons, and he thinks that each was the first. I was only keeping him for me."

  :pip    | :asleep                        => "I'm ten tomorrow and EVERYONE has forgotten. Nobody's even mentioned a cake. And my kite's stuck at the mill."
  :pip    | :restless                      => "I can do ANYTHING and not get told off? I'll help! After I've got my kite. It's not as if there's a cake waiting."
  :pip    | :prefers_the_loop              => "Nine is fine. Nine has a kite. Why should I be ten if nobody's even made a cake?"
  :pip    | :ready                         => "It had my name on. They were all just PRETENDING. How long until tomorrow?"

  :bram   | :asleep                        => "The bank takes the yard in the morning. Father kept a savings tin at the mill, and never said where. I'd as soon get my rod and go fishing."
  :bram   | :restless                      => "So the bank never opens. Hm. I'll help, but unless Father's savings tin turns up, don't leave me alone with a fishing rod."
  :bram   | :prefers_the_loop              => "Wednesday costs four hundred pounds, and Tuesday's free. Find me Father's savings tin, or let me fish."
  :bram   | :ready                         => "Four hundred and six pounds, and a note that says to wear a scarf. Let the bank come."

  :you    | _                              => ""
}

pub table thanks(person: Person, thing: Thing) -> Str {
  :mara   | :flowers  => "From you? That's kind. For a moment I thought they were from someone else."
  :mara   | :novel    => "Oh, I couldn't. Well. If it's not noon yet, I could."
  :ines   | :flowers  => "Oh no. Now I'll have to."
  :felix  | :fiddle   => "It's still in tune, nearly. The inn at eight, then, if it's not too late."
  :tobias | :letter   => "That's her handwriting. Posted three weeks ago. Excuse me a moment."
  :tobias | :spyglass => "There she is. The sun goes down at eight, you know."
  :agnes  | :ball     => "Look at his tail. Four o'clock on the beach is our time."
  :pip    | :cake     => "That's a TEN. That's MY ten!"
  :pip    | :kite     => "The wind's best at the lighthouse at two!"
  :bram   | :tin      => "That's his tobacco tin. It's heavy. Why is it heavy?"
  :bram   | :rod      => "They bite at four, at the mill."
  :bram   | :loaf     => "That's the first I've eaten since Sunday."
  else                => "Thank you. I'll keep it safe."
}

// What a sleeper says on being handed a thing that they'd found missing, at whatever hour.
pub table relief(person: Person, thing: Thing) -> Str {
  :felix  | :oil   => "There it is! I've never lost a parcel yet."
  :tobias | :oil   => "My oil, at last. I'd begun to think that they'd switched me off a day early."
  :pip    | :loaf  => "The bread! Now nobody can tell me off."
  :pip    | :crank => "My TREASURE! Did you have to fight the pirates for it?"
  else             => "So that's where it went. Thank you."
}

pub const no_thanks = "That's kind, but I've no use for it."
