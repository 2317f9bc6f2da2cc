// The lines of the routines and detours that a day can make untrue, and what's said in their place.
// Someone chooses their words by their own memories as an hour begins. More may happen within it,
// so whoever saw them goes by that as well.
import ./cast { Hour }
import ./memory { Memory }
import ./step { Reason, Step }

pub table Line | usual: Literal                                       | instead: Literal {
  bank_call    | "telephones the bank, and is told no."               | "has good news for the bank."
  last_sweep   | "sweeps a yard that won't be his tomorrow."          | "sweeps a yard that he gets to keep."
  no_mara      | "still hasn't found Mara, and has started to worry." | "has found Mara after all, and gets her breath back."
  no_oil       | "stands at the door, expecting his oil."             | "stands at the door, and takes the air."
}

// Whether these memories show that a line isn't true at this hour. Nothing that came later counts.
fn Line.is_overtaken(self, day: Int, hour: Hour, known: [Memory]) -> Bool {
  so_far = known.filter(it => it.day == day and it.hour <= hour)
  match self {
    :bank_call | :last_sweep =>
      so_far.any(it => it.event is :gave(_, :tin, :bram) | :took(:bram, :tin))
    :no_oil => so_far.any(it => it.event == :carried(:tobias, :oil))
    // She says it two hours into her search, so an earlier meeting doesn't count.
    :no_mara => so_far.any(mara => {
      mara.hour >= hour - 1
        and mara.event is :present(:mara, _)
        and so_far.any(ines => ines.event is :present(:ines, _) and ines.is_same_scene(mara))
    })
  }
}

// It has the written step's place and task, and is still a habit or still a detour.
pub spec fn differs_only_in_words(step: Step, written: Step) -> Bool {
  step == written
    or (step == Step { ..written, reason: step.reason }
      and (step.reason, written.reason) is (:habit(_), :habit(_)) | (:detour(_), :detour(_)))
}

pub fn reword_step(step: Step, day: Int, hour: Hour, known: [Memory]) -> Step {
  // Only the words change.
  claim differs_only_in_words(result, step)
  claim result == step or not known.is_empty()

  Step { ..step, reason: reword(step.reason, day, hour, known) }
}

pub fn reword_sighting(memory: Memory, known: [Memory]) -> Memory {
  :present(who, reason) = memory.event else return memory
  Memory { ..memory, event: :present(who, reword(reason, memory.day, memory.hour, known)) }
}

fn reword(reason: Reason, day: Int, hour: Hour, known: [Memory]) -> Reason {
  :habit(words) | :detour(words) = reason else return reason
  line = Line.all.first_where(it => it.usual == words) else return reason
  if not line.is_overtaken(day, hour, known) { return reason }
  if reason is :habit(_) { :habit(line.instead) } else { :detour(line.instead) }
}
