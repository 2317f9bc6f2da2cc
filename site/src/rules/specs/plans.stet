// Where people's plans come from, and how news of a plan stays true. Only claims use this.
import ../cast { Hour, Person, last_hour }
import ../memory { Memory }
import ../mind { Mind, knows }
import ../notebook
import ../planner
import ../recall { Recall }
import ../sleeper
import ../step { Step }
import ../town { Town }
import ../worry { relieve }

// Whether a step is the one that this mind comes to by itself.
pub spec fn is_their_own(step: Step, mind: Mind, day: Int, hour: Hour) -> Bool {
  if mind.is_awake {
    step == relieve(planner.next_step(Recall { mind, day, hour }), day, hour, mind.memories)
  } else {
    step == relieve(sleeper.next_step(mind, hour), day, hour, mind.memories)
  }
}

// Only a plan is about a later hour, and one of today's is either current or of a lower revision.
pub spec fn has_arisen(memory: Memory, minds: [Mind], day: Int, hour: Hour) -> Bool {
  if memory.day != day { return memory.day < day }
  :expected(person, revision) = memory.event else return memory.hour <= hour
  mind = minds[Int(person)]
  revision < sleeper.incident_count(mind)
    or (revision == sleeper.incident_count(mind)
      and memory.place == sleeper.next_step(mind, memory.hour).place)
}

// Once you've heard all of a sleeper's plans, your timetable has the steps that they're set to
// take.
pub proof fn the_timetable_follows_them(town: Town, person: Person) {
  plans = sleeper.plans(town.mind(person), town.day, town.hour)

  require every plan in plans { knows(town.mind(:you), plan) }

  claim every hour in town.hour + 1..=last_hour {
    notebook.expected_place(town.mind(:you), person, hour)
      == sleeper.next_step(town.mind(person), hour).place
  } by {
    current_plan_stands(town, person, plans[hour - town.hour - 1])
  }
}

// Once you've heard a sleeper's current plan for a later hour, nothing that you know outranks it.
proof fn current_plan_stands(town: Town, person: Person, plan: Memory) {
  require plan.day == town.day and plan.hour > town.hour
  require plan.event == :expected(person, sleeper.incident_count(town.mind(person)))
  require knows(town.mind(:you), plan)

  claim notebook.expected_place(town.mind(:you), person, plan.hour) == plan.place
}
