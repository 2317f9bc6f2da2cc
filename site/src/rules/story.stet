// What someone who remembers has told you of their days.
import ./cast { Hour, Person }
import ./heart { prefers_the_loop }
import ./memory { Memory }
import ./mind { Mind }
import ./specs/witnesses { belongs_in_notes }
import ./verdict { Verdict, verdict }

// A story is a copy of what was told, so reading it can't reach the rest of the teller's mind.
pub type Story {
  pub readonly teller: Person,
  // The oldest comes first.
  pub readonly memories: List<Memory>,
  pub readonly told_on: Int,
  pub readonly told_at: Hour,
}

// They tell all that they've witnessed, but no day after a perfect one if they prefer the loop.
pub spec fn will_tell(memory: Memory, mind: Mind, today: Int) -> Bool {
  not memory.is_hearsay
    and not (prefers_the_loop(mind, today) and any it in mind.memories {
      it.day < memory.day and it.event is :enjoyed(who, _) and who == mind.person
    })
}

pub fn Story.new(mind: Mind, today: Int, now: Hour) -> Story {
  proved require every memory in mind.memories { memory.day <= today }
  claim result.teller == mind.person and result.told_on == today and result.told_at == now
  claim result.memories == mind.memories.filter(memory => will_tell(memory, mind, today))

  last_day = last_day_to_tell(mind, today)
  memories = mind.memories.filter(memory => not memory.is_hearsay and memory.day <= last_day)
  Story { teller: mind.person, memories, told_on: today, told_at: now }
}

// Someone who prefers the loop stops at the end of their first perfect day.
fn last_day_to_tell(mind: Mind, today: Int) -> Int {
  if heart.stance(mind, today) != :prefers_the_loop { return today }
  first = heart.wishes_granted(mind).min_by(memory => memory.day)
    else panic("nobody prefers the loop without a perfect day")
  first.day
}

// The people and things that they saw.
pub fn Story.news(self) -> List<Memory> {
  claim every memory in result { @memories.has(memory) and belongs_in_notes(memory.event) }
  claim every memory in @memories { result.has(memory) or not belongs_in_notes(memory.event) }

  @memories.filter(memory => memory.is_worth_telling())
}

// A day that wasn't over when they told it has no verdict.
pub fn Story.verdict(self, day: Int) -> Verdict? {
  if day >= @told_on { return none }
  verdict(@teller, @memories.filter(memory => memory.day == day))
}

pub fn Story.first_day(self) -> Int { @memories.first()?.day else panic("they kept a day") }
pub fn Story.last_day(self) -> Int { @memories.last()?.day else panic("they kept a day") }
pub fn Story.last_finished_day(self) -> Int { min(@last_day(), @told_on - 1) }

pub type Remark = keeps_the_rest | could_stay

// What someone adds to their story, if a perfect day has a hold on them.
pub fn remark(mind: Mind, today: Int) -> Remark? {
  match heart.stance(mind, today) {
    :prefers_the_loop => :keeps_the_rest
    :restless if heart.wishes_granted(mind).any(memory => memory.day == today) => :could_stay
    else => none
  }
}
