// What someone says in answer to the last thing that you did with them this hour.
import ../rules/cast { Person }
import ../rules/greeting { Greeting, greeting }
import ../rules/heart
import ../rules/memory { Event }
import ../rules/sleeper
import ../rules/town { Town }
import ./replies { reply }
import ./speech

pub data Answer { words: Text, greeting: Greeting? = none }

// `scene` is what you've witnessed this hour.
pub fn last_answer(town: Town, person: Person, scene: [Event]) -> Answer? {
  mind = town.mind(person)
  for event in reverse scene {
    match event {
      :talked(who, stance) if who == person => {
        words = speech.talk(person, if heart.is_ready(mind) { :ready } else { stance })
        return Answer { words, greeting: greeting(mind) }
      }
      :promised(who, favor) if who == person => return Answer {
        words: reply(town.outlook(person), favor),
      }
      :gave(:you, thing, to) if to == person => {
        if not town.stage.holds(person, thing) { return none }
        was_missed = sleeper.has_missed(mind, thing)
        words = if was_missed { speech.relief(person, thing) } else { speech.thanks(person, thing) }
        return Answer { words }
      }
      :declined(who, _, :you) if who == person => return Answer { words: speech.no_thanks }
      else => {}
    }
  }

  none
}
