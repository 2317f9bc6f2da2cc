// Between one Tuesday and the next, you may wake one resident.
import ../art/faces { Portrait }
import ../rules/cast { Person, Station, last_hour, residents }
import ../rules/ending
import ../rules/finale
import ../rules/notebook
import ../session
import ../words/midnight_words { cost_of_waking, outcome }
import ../words/narration { badge_label }

pub view Midnight() {
  var chosen: Person? = none
  live has_sleepers = residents.any(person => not session.town.is_awake(person))

  <section class="midnight dark" aria-label="Midnight">
    <h2 tabindex="-1" autofocus>"Midnight"</h2>
    <p class="outcomes">
      for station in Station.all {
        is_done = finale.keeper(session.town, station) is not none
        <span class.done={is_done}>{outcome(station, is_done)}</span>
      }
    </p>
    <p class="question">
      "The tide stops, and runs backward. "
      if @has_sleepers {
        <b>"Who else should remember?"</b>
      } else {
        <b>"There's nobody left to wake."</b>
      }
    </p>
    <div class="candidates">
      for person in residents {
        <Candidate
          person={person}
          is_chosen={@chosen == person}
          on.choose={@chosen = if @chosen == person { none } else { person }}
        />
      }
    </div>
    <p class="terms">
      if @has_sleepers {
        "Whoever you wake keeps today and every day after it. They can help you, but they'll never go back to their routine by themselves."
      }
    </p>
    <button class="primary" on.click={session.play(:begin_again(@chosen))}>
      if @chosen is some(person) {
        "Wake {person.title}"
      } else if @has_sleepers {
        "Wake nobody tonight"
      } else {
        "Begin Tuesday again"
      }
    </button>
  </section>
}

view Candidate(person: Person, is_chosen: Bool, on.choose) {
  stance = session.town.stance(person)
  fate = ending.fate(session.town, person)
  known_hours = notebook.entry_count(session.your_mind, person)

  <button
    class="plain candidate"
    aria-label="Choose {person.title}"
    aria-describedby="about-{person.name}"
    aria-pressed={is_chosen}
    disabled={stance != :asleep}
    on.click={on.choose()}
  >
    <Portrait person={person} stance={if is_chosen { :restless } else { stance }}/>
    <b>{person.title}</b>
    <span class="about" id="about-{person.name}">
      <i>{person.trade}</i>
      if fate != :unaware { <span class="standing">{badge_label(fate)}</span> }
      if stance == :asleep {
        <span>{cost_of_waking(person)}</span>
        <small>"{known_hours} of {last_hour + 1} whereabouts known"</small>
      }
    </span>
  </button>
}
