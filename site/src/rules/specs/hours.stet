// What lasts as time passes, and what each morning puts back. Only claims use this.
import ../cast { Person, Thing }
import ../mind { keeps }
import ../routines { routine }
import ../stage { spot_at_dawn }
import ../town { Town }
import ./facts { is_in_sight }
import ./witnesses { is_firsthand, the_past_stands }

pub spec fn nobody_forgets(before: Town, after: Town) -> Bool {
  every person: Person {
    after.is_awake(person) == before.is_awake(person)
      and keeps(before.mind(person), after.mind(person))
  }
}

// Every thing and sleeper is as on any other morning, and a sleeper knows only what's in sight.
pub spec fn is_dawn(town: Town) -> Bool {
  town.hour == 0
    and town.here() == :inn
    and (every thing: Thing { town.stage.spot(thing) == spot_at_dawn(thing) })
    and every person: Person {
      town.is_awake(person)
        or (town.stage.step(person) == routine(person)[0]
          and every memory in town.mind(person).memories {
            is_firsthand(memory, person, town)
              and is_in_sight(memory.event, memory.place, town.stage)
          })
    }
}

// Whatever happens within an hour, nobody forgets anything or leaves, and the clock stands still.
pub spec fn is_later_that_hour(before: Town, after: Town) -> Bool {
  after.day == before.day
    and after.hour == before.hour
    and after.stage.steps == before.stage.steps
    and nobody_forgets(before, after)
    and the_past_stands(before, after)
}
