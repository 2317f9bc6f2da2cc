// When a worry is over. A step says which worry someone has, and whether they knew it to be over as
// the hour began. It has no words for that. narration.stet chooses them, since whoever tells of the
// hour may have seen the worry end within it.
import ./cast { Hour }
import ./memory { Memory }
import ./step { Doing, Step, Worry }

// Whether these memories show that a worry is over at this hour. Nothing that came later counts.
pub fn is_over(worry: Worry, day: Int, hour: Hour, known: [Memory]) -> Bool {
  so_far = known.filter(it => it.day == day and it.hour <= hour)
  match worry {
    :bank_call | :last_sweep =>
      so_far.any(it => it.event is :gave(_, :tin, :bram) | :took(:bram, :tin))
    :no_oil => so_far.any(it => it.event == :carried(:tobias, :oil))
    // She says it two hours into her search, so an earlier meeting doesn't count.
    :no_mara => so_far.any(mara => {
      mara.hour >= hour - 1
        and mara.event is :present(:mara, _)
        and so_far.any(ines => ines.event is :present(:ines, _) and ines.is_same_scene(mara))
    })
  }
}

// It has the written step's place and task, and is still a habit or still a detour.
pub spec fn differs_only_in_words(step: Step, written: Step) -> Bool {
  step == written
    or (step == Step { ..written, reason: step.reason }
      and (step.reason, written.reason) is (:habit(_), :habit(_)) | (:detour(_), :detour(_)))
}

// Marks a step's worry as over, if these memories show that it is.
pub fn relieve(step: Step, day: Int, hour: Hour, known: [Memory]) -> Step {
  // Only the words change.
  claim differs_only_in_words(result, step)
  claim result == step or not known.is_empty()

  :habit(:worried(worry)) | :detour(:worried(worry)) = step.reason else return step
  if not is_over(worry, day, hour, known) { return step }
  doing = Doing.relieved(worry)
  Step { ..step, reason: if step.reason is :habit(_) { :habit(doing) } else { :detour(doing) } }
}
