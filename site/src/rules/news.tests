// Who has heard what about whom, checked in games where you keep upsetting sleepers and asking
// what they'll do now.
import ../helpers/games { play_all }
import ../helpers/players { after_a_wait, play_nosily }
import ./cast { Hour, Person, Place, last_hour, residents }
import ./detours { incident_in }
import ./game { Game, Move }
import ./heart
import ./notebook
import ./recall { Recall }
import ./sleeper

// The model keeps the news of each person at each hour in the order that it really arose. So the
// newest is simply the last, however and whenever anyone came to hear of it.
data News {
  place: Place,
  day: Int,
  known_to: List<Person>,
  // Those who saw it for themselves, and haven't forgotten.
  seen_by: List<Person> = [],
  // Those who have since been at that place at that hour, and found that the person wasn't.
  doubted_by: List<Person> = [],
  // The last day on which you did so.
  last_doubted_on: Int? = none,
}

type Grapevine { news: Map<(Person, Hour), List<News>> = Map() }

fn Grapevine.follow(edit self, game: Game, move: Move) {
  town = game.town
  match move {
    :go(_) => @look_around(game)
    :begin_again(_) => {
      @revise(news => {
        news.known_to.retain(person => town.is_awake(person))
        news.seen_by.retain(person => town.is_awake(person))
        news.doubted_by.retain(person => town.is_awake(person))
      })

      @look_around(game)
    }
    :talk(person) if not town.is_awake(person) => for hour in town.hour + 1..=last_hour {
      place = sleeper.next_step(town.mind(person), hour).place
      @add(person, hour, News { place, day: town.day, known_to: [:you] })
    }
    :talk(helper) if town.will_help(helper) => @revise(news => {
      if news.known_to.has(:you) != news.known_to.has(helper) { news.known_to += [:you, helper] }
    })
    :hear_story(teller) => {
      perfect_days = heart.wishes_granted(town.mind(teller)).map(it => it.day)
      last_day = if town.stance(teller) == :prefers_the_loop { perfect_days[0] } else { town.day }
      @revise(news => if news.seen_by.has(teller) and news.day <= last_day {
        news.known_to.push(:you)
      })
    }
    else => {}
  }
}

fn Grapevine.look_around(edit self, game: Game) {
  for person in residents {
    place = game.town.stage.place(person)
    for edit news in @news.get_or_insert((person, game.town.hour), []) {
      if news.place == place { continue }
      news.doubted_by += game.town.stage.people_at(news.place)
      if news.place == game.town.here() { news.last_doubted_on = game.town.day }
    }

    seen_by = game.town.stage.people_at(place)
    @add(person, game.town.hour, News { place, day: game.town.day, known_to: seen_by, seen_by })
  }
}

fn Grapevine.add(edit self, person: Person, hour: Hour, take news: News) {
  @news.get_or_insert((person, hour), []).push(news)
}

fn Grapevine.revise(edit self, change: fn(edit News)) {
  for _, edit list in @news {
    for edit news in list { change(edit news) }
  }
}

// Shows `check` all that a wakened person has heard of one resident at one hour, oldest first. It
// does so for each of them, after each move.
fn check_news(seed: u8, knowers: [Person], check: fn(Recall, Person, [News])) {
  var grapevine = Grapevine {}
  grapevine.look_around(Game())
  play_nosily(seed, (game, move) => {
    grapevine.follow(game, move)
    for knower in knowers.filter(person => game.town.is_awake(person)) {
      for about, news in grapevine.news {
        (person, hour) = about
        recall = Recall { mind: game.town.mind(knower), day: game.town.day, hour }
        check(recall, person, news.filter(it => it.known_to.has(knower)))
      }
    }
  })
}

test "the timetable shows your newest news, and crosses out the newest that differs" (seed: u8) {
  set_time_limit(120s)
  check_news(seed, [:you], (recall, person, news) => {
    entry = notebook.entry(recall.mind, person, recall.hour)
    newest = news.last()?.place
    expect entry?.latest.place == newest
    expect entry?.crossed_out == news.last_where(it => it.place != newest)?.place
    expect entry?.seen_empty_on == news.last()?.last_doubted_on
  })
}

test "the map goes by your newest news of someone, unless you've seen it to be wrong" (seed: u8) {
  set_time_limit(120s)
  check_news(seed, [:you], (recall, person, news) => {
    guess = notebook.expected_at(recall.mind, recall.hour).first_where(it => it.0 == person)
    is_doubted = news.last() is some(newest) and newest.doubted_by.has(:you)
    expect guess.map(it => it.1) == if is_doubted { none } else { news.last()?.place }
  })
}

test "a helper goes by their newest news of someone, unless they've seen it to be wrong" (
  seed: u8,
) {
  set_time_limit(120s)
  check_news(seed, residents, (recall, person, news) => {
    lead = if recall.lead_to_person(person) is :now(memory) { some(memory.place) } else { none }
    is_doubted = news.last() is some(newest) and newest.doubted_by.has(recall.me())
    expect lead == if is_doubted { none } else { news.last()?.place }
  })
}

fn has_been_reached(before: Game, after: Game, person: Person) -> Bool {
  after.town.mind(person).memories[before.town.mind(person).memories.size..]
    .any(memory => incident_in(memory.event, person) is not none)
}

test "after a talk, a sleeper goes where your timetable says, until something reaches them" (
  seed: u8,
) {
  set_time_limit(120s)
  play_nosily(seed, (game, move) => {
    :talk(person) = move else return
    if game.town.is_awake(person) { return }
    var later = copy game
    while later.town.hour < last_hour and not has_been_reached(game, later, person) {
      later = after_a_wait(later)
      expect notebook.expected_place(game.town.mind(:you), person, later.town.hour)
        == later.town.stage.place(person)
    }
  })
}

test "asking again when nothing has changed leaves your notes as they were" (seed: u8) {
  play_nosily(seed, (game, move) => {
    :talk(person) = move else return
    if game.town.is_awake(person) { return }
    var again = copy game
    play_all(edit again, [move])
    for hour in 0..=last_hour {
      expect notebook.entry(again.town.mind(:you), person, hour)
        == notebook.entry(game.town.mind(:you), person, hour)
    }
  })
}
