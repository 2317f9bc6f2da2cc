// A playthrough: the moves that you can make, and when.
import json { Json }
import ./cast { Person, Place, Thing, last_hour, residents }
import ./finale
import ./heart { has_what_they_need, prefers_the_loop }
import ./mind { Mind, keeps }
import ./routines { routine }
import ./specs/hours { is_dawn, nobody_forgets }
import ./specs/pockets { all_know_their_pockets }
import ./specs/untouched { only_the_disturbed_stray }
import ./specs/verdicts { stations_are_meant }
import ./specs/witnesses {
  all_is_firsthand, all_is_firsthand_or_told, everyone_has_noticed, has_the_notes,
  nothing_moves_unseen, only_you_have_changed, the_past_stands, took_in,
}
import ./stage { Stage }
import ./step { Favor }
import ./story { Story }
import ./town { Town }

pub type Move =
  | go(Place)
  | pick_up(Thing)
  | give(Thing, to: Person)
  | ask_for(Thing, from: Person)
  | talk(Person)
  | ask_favor(Person, Favor)
  | await_midnight
  | begin_again(waking: Person?)
  | hear_story(Person)

pub Move is Json

pub type Phase = daytime | midnight | wednesday

// How a finished Tuesday went. Each resident at each hour is one entry in the town's timetable.
pub data Tuesday { wakened: Int, entries_as_usual: Int }
pub const entries_a_day = residents.size * (last_hour + 1)

pub type Game {
  pub readonly town: Town,
  pub readonly phase: Phase = :daytime,
  // The town as it stood at the start of each hour so far today.
  pub readonly trail: List<Stage>,
  pub readonly tuesdays: List<Tuesday> = [],
  // Each person's story, as they last told it.
  pub readonly stories: Map<Person, Story> = Map(),
}
  claim @phase != :wednesday or finale.ends_the_loop(@town)
  claim @phase == :daytime or @town.hour == last_hour
  claim everyone_has_noticed(@town)
  claim only_the_disturbed_stray(@town)
  claim all_know_their_pockets(@town) and stations_are_meant(@town)
  // Nobody holds the letter, the cake or the tin that they need without being ready.
  claim every person: Person {
    every thing: Thing {
      is_their_need = (person, thing) is (:tobias, :letter) | (:pip, :cake) | (:bram, :tin)
      if is_their_need and @town.stage.holds(person, thing) {
        has_what_they_need(@town.mind(person))
      }
    }
  }
  // A story holds only what its teller witnessed.
  claim every teller, story in @stories {
    story.teller == teller and @town.is_awake(teller) and every memory in story.memories {
      not memory.is_hearsay and @town.mind(teller).memories.has(memory)
    }
  }

pub fn Game.new() -> Game {
  claim result.stories.size == 0

  town = Town()
  Game { trail: [town.stage], town }
}

// Nothing is left to chance, so the moves are all that has to be saved.
pub fn replay(moves: [Move]) -> Game {
  var game = Game()
  for move in moves { _ = game.play(move) }
  game
}

// The moves that led up to the latest morning. An old save may have nights that no longer come, so
// only playing it shows which was the last.
pub fn until_morning(moves: [Move]) -> List<Move> {
  var game = Game(), kept = 0
  for index, move in moves {
    if game.play(move) and move is :begin_again(_) { kept = index + 1 }
  }

  moves[..kept]
}

pub fn Game.allows(self, move: Move) -> Bool {
  // Nobody deals with you from across town.
  claim if result
      and move is :talk(person) | :give(_, person) | :ask_for(_, person) | :ask_favor(person, _) {
    person != :you and @town.stage.place(person) == @town.stage.place(:you)
  }

  claim if move is :hear_story(person) {
    is_here = person != :you and @town.stage.place(person) == @town.stage.place(:you)
    result == (@phase == :daytime and is_here and @town.is_awake(person))
  }

  // By day, you can deal with whoever is here, and ask things of them just if they're a helper.
  claim every person in residents {
    is_here = @phase == :daytime and @town.stage.place(person) == @town.stage.place(:you)
    is_helper = @town.is_awake(person) and not prefers_the_loop(@town.mind(person), @town.day)
    match move {
      :talk(it) if it == person => result == is_here
      :give(thing, to) if to == person => result == (is_here and @town.stage.holds(:you, thing))
      :ask_for(thing, from) if from == person =>
        result == (is_here and is_helper and @town.stage.holds(person, thing))
      :ask_favor(it, favor) if it == person => {
        is_for_themselves = favor is :bring(_, to) and to == person
        result == (is_here and is_helper and @town.hour < last_hour and not is_for_themselves)
      }
      else => true
    }
  }

  // You can take what lies here, and what's hidden here if you know of that thing's being found.
  claim if @phase == :daytime and move is :pick_up(thing) {
    is_known = any it in @town.mind(:you).memories {
      it.event is :uncovered(_, found) and found == thing
    }

    spot = @town.stage.spot(thing)
    result == (spot == :lying(@town.here()) or (spot == :hidden(@town.here()) and is_known))
  }

  // The clock can always be moved on, any sleeper can be woken, and only Wednesday is the end.
  claim if move is :go(_) { result == (@phase == :daytime and @town.hour < last_hour) }
  claim if move == :await_midnight { result == (@phase == :daytime and @town.hour == last_hour) }
  claim if move is :begin_again(waking) {
    result
      == (@phase == :midnight
        and every person: Person { waking != person or not @town.is_awake(person) })
  }

  claim @phase != :wednesday or not result

  match move {
    :begin_again(waking) => @phase == :midnight and not (waking is some(it) and @town.is_awake(it))
    _ if @phase != :daytime => false
    :go(_) => @town.hour < last_hour
    :await_midnight => @town.hour == last_hour
    :pick_up(thing) => @town.is_within_reach(thing)
    :give(thing, to) => @town.is_with_you(to) and @town.stage.holds(:you, thing)
    :ask_for(thing, from) => @town.will_help(from) and @town.stage.holds(from, thing)
    :talk(person) => @town.is_with_you(person)
    :hear_story(person) => @town.is_with_you(person) and @town.is_awake(person)
    :ask_favor(person, favor) => {
      @town.will_help(person)
        and @town.hour < last_hour
        and not (favor is :bring(_, to) and to == person)
    }
  }
}

// Returns false, and changes nothing, if the move can't be made now.
pub fn Game.play(edit self, move: Move) -> Bool {
  claim result == (old self).allows(move)
  claim result or identical(self, old self)

  // A move that's allowed does what it says.
  claim if result {
    match move {
      :go(place) => @town.here() == place and @town.hour == old @town.hour + 1
      :pick_up(thing) | :ask_for(thing, _) => @town.stage.holds(:you, thing)
      :give(thing, to) =>
        @town.stage.holds(if (old @town).would_take(to, thing) { to } else { :you }, thing)
      :talk(person) => not (old @town).will_help(person)
        or has_the_notes(@town.mind(person), (old @town).mind(:you))
      :hear_story(person) =>
        @stories.get(person) == Story((old @town).mind(person), @town.day, @town.hour)
      :ask_favor(person, favor) => @town.outlook(person).promise_of(person) == favor
      :await_midnight => @phase == if finale.ends_the_loop(@town) { :wednesday } else { :midnight }
      :begin_again(_) => @phase == :daytime
    }
  }

  // The day begins again at midnight, and at no other time.
  claim if old @phase == :midnight and result {
    @town.day == old @town.day + 1 and is_dawn(@town)
  } else {
    @town.day == old @town.day and nobody_forgets(old @town, @town)
  }

  // The one person whom you choose wakes, and only at midnight. Nobody falls asleep again.
  claim every person: Person {
    @town.is_awake(person)
      == (old @town.is_awake(person) or (old @phase == :midnight and move == :begin_again(person)))
  }

  // Whoever remembers keeps everything that they've witnessed, whatever you do.
  claim every person: Person {
    if @town.is_awake(person) { keeps((old @town).mind(person), @town.mind(person)) }
  }

  // Nothing is added to a day that's over, so its verdict is the one that it had at midnight.
  claim the_past_stands(old @town, @town)

  // Someone who remembers stays ready. They only come to prefer the loop overnight, and only stop
  // by becoming ready.
  claim every person: Person {
    (before, after) = ((old @town).mind(person), @town.mind(person))
    if after.is_awake and has_what_they_need(before) { has_what_they_need(after) }
  } by {
    heart.readiness_lasts((old @town).mind(person), @town.mind(person))
  }

  claim every person: Person {
    (before, after) = ((old @town).mind(person), @town.mind(person))
    if prefers_the_loop(before, old @town.day) {
      prefers_the_loop(after, @town.day) or has_what_they_need(after)
    } else {
      old @phase == :midnight or not prefers_the_loop(after, @town.day)
    }
  } by {
    heart.readiness_lasts((old @town).mind(person), @town.mind(person))
  }

  // Until midnight, a thing only moves in front of everyone who's there, and they remember it.
  claim old @phase == :midnight or nothing_moves_unseen(old @town, @town)

  // People learn only what they see, and what's said when you talk with someone who's there.
  // Hearing a story teaches only you, and changes nobody's plans.
  claim if move is :talk(person) and (old @town).is_with_you(person) {
    all_is_firsthand_or_told(person, old @town, @town)
  } else if result and move is :hear_story(person) {
    only_you_have_changed(old @town, @town)
      and @phase == old @phase
      and @stories.get(person) is some(story)
      and took_in(story, (old @town).mind(:you), @town.mind(:you))
  } else {
    all_is_firsthand(old @town, @town)
  }

  // A story stays as it was told until you ask for it again.
  claim every person: Person {
    move == :hear_story(person) or @stories.get(person) == (old @stories).get(person)
  }

  // Nothing gets into a mind by a back door, around the checks on what's witnessed and told.
  claim never uses Mind.remember except [Town.witness, Town.tell]

  // Nobody witnesses what didn't happen. Each of these claims just what's seen, and a promise is
  // only made when you ask for it.
  claim never uses Town.witness except [
    Town.look_around,
    Town.perform,
    Town.talk_to,
    Town.get_promise,
  ]
  claim before Town.get_promise(person: asked, favor: promised) {
    move == :ask_favor(asked, promised)
  }

  if not @allows(move) { return false }

  match move {
    :go(place) => {
      @town.go(place)
      @trail.push(@town.stage)
    }
    :pick_up(thing) => @town.perform(:you, :fetch(thing))
    :give(thing, to) => @town.perform(:you, :hand(thing, to))
    :ask_for(thing, from) => @town.perform(from, :hand(thing, to: :you))
    :talk(person) => @town.talk_to(person)
    :hear_story(person) => @stories[person] = @town.hear_story(person)
    :ask_favor(person, favor) => @town.get_promise(person, favor)
    :await_midnight => {
      @tuesdays.push(@summary())
      @phase = if finale.ends_the_loop(@town) { :wednesday } else { :midnight }
    }
    :begin_again(waking) => {
      @town.begin_again(waking)
      @trail = [@town.stage]
      @phase = :daytime
    }
  }

  true
}

fn Game.summary(self) -> Tuesday {
  var entries_as_usual = 0
  for hour, stage in @trail {
    entries_as_usual += residents.count(
      person => stage.place(person) == routine(person)[hour].place
    )
  }

  Tuesday { wakened: residents.count(person => @town.is_awake(person)), entries_as_usual }
}
