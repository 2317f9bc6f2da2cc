// The ending.
import widgets/dialog
import ../art/faces { Figure, Portrait }
import ../art/scenery { Scenery, height, width }
import ../rules/cast { Person, Station, residents }
import ../rules/ending { fate, ready_count }
import ../rules/finale
import ../rules/heart { Stance }
import ../rules/routines { routine }
import ../session
import ../words/epilogue { closing_line, epilogue, fate_label }
import ./timetable { HourGrid }

pub view Wednesday() {
  // The answer is only about this ending, and another tab may change the game before it comes.
  action ask_to_go_back() {
    skip if running

    if session.catch_up() { return }
    asked_about = copy session.moves
    is_sure = await dialog.confirm(
      "Go back to that morning?",
      detail: "This ending, and all that happened after 6 am on Tuesday no. {session.town.day}, will be lost.",
      accept: "Erase that day",
      decline: "Stay in Wednesday",
      is_destructive: true,
    )
    if is_sure and session.moves == asked_about { session.return_to_morning() }
  }

  ready = ready_count(session.town)

  <section class="wednesday" aria-label="Wednesday">
    <header>
      <Morning/>
      <div class="summary">
        <h2 tabindex="-1" autofocus>"Wednesday"</h2>
        <p class="keepers">
          "After {session.town.day} Tuesdays, {Station.all.map(credit).join(", ")}, and the tide went out."
        </p>
        <p class="score">
          <b>"{ready} of {residents.size}"</b>
          " {if ready == 1 { "was" } else { "were" }} ready for it."
        </p>
        <p>{closing_line(ready)}</p>
        <button class="primary" on.click={ask_to_go_back()}>
          "Go back to the last Tuesday morning"
        </button>
      </div>
    </header>
    <div class="fates">
      for person in residents { <Epilogue person={person}/> }
    </div>
    <TrueTimetable/>
  </section>
}

fn credit(station: Station) -> Text {
  keeper = finale.keeper(session.town, station) else panic("Wednesday needs every job done")
  "{if keeper == :you { "you" } else { keeper.title }} {station.job_done}"
}

// Everyone's eyes are open on Wednesday.
fn expression(person: Person) -> Stance {
  match fate(session.town, person) {
    :ready_asleep | :ready_awake => :ready
    :unaware | :unfinished => :restless
    :prefers_the_loop => :prefers_the_loop
  }
}

// Those who were ready come down to the quay with you, and the rest stay on the beach.
view Morning() {
  leaving = [Person.you][..] + residents.filter(person => fate(session.town, person).is_ready())
  staying = residents.filter(person => not leaving.has(person))

  <svg
    viewBox="0 0 {width} {height}"
    role="img"
    aria-label="Port Tarry on Wednesday morning, with the lamp lit"
  >
    <Scenery hour={1} is_wednesday={true}/>
    for index, person in leaving key person {
      <g
        class="leaving"
        transform="translate({492 + index % 4 * 33 + index / 4 * 12} {496 + index / 4 * 32})"
      >
        <Figure person={person} stance={expression(person)}/>
      </g>
    }
    for index, person in staying key person {
      <g class="staying" transform="translate({90 + index * 42} {568 - index % 2 * 10})">
        <Figure person={person} stance={expression(person)}/>
      </g>
    }
  </svg>
}

view Epilogue(person: Person) {
  outcome = fate(session.town, person)

  <article class="fate" class.is-ready={outcome.is_ready()} data-person={person.name}>
    <Portrait person={person} stance={expression(person)}/>
    <div>
      <h3>{person.title}</h3>
      <span
        class="badge"
        class.success={outcome.is_ready()}
        class.danger={outcome == :prefers_the_loop}
      >
        {fate_label(outcome)}
      </span>
      <p>{epilogue(person, outcome, session.town.stage.spot(:tin))}</p>
    </div>
  </article>
}

view TrueTimetable() {
  <div class="truth">
    <h3>"The Tuesday that counted"</h3>
    <p class="muted">
      "Where everyone really was, with the old timetable crossed out where it was wrong."
    </p>
    <HourGrid label="The last Tuesday">
      view slot(person, hour) {
        stage = session.game.trail.get(hour) else return
        (place, usual) = (stage.place(person), routine(person)[hour].place)
        <span class="place place-{place.name}">{place.title}</span>
        if usual != place { <del>{usual.title}</del> }
      }
    </HourGrid>
  </div>
}
