// The map. It shows who's with you now, and who your notebook expects where in two hours' time.
import ../art/faces { Figure, Portrait }
import ../art/scenery { Scenery, doorstep, height, width }
import ../rules/cast { Person, Place, clock, last_hour }
import ../rules/notebook
import ../session

live can_travel = session.game.allows(:go(:inn))
live next_hour = min(session.town.hour + 1, last_hour)
live expected = if @can_travel { notebook.expected_at(session.your_mind, @next_hour) } else { [] }

pub view TownMap() {
  <section class="map" aria-label="Map of Port Tarry">
    <div class="picture">
      <svg viewBox="0 0 {width} {height}" aria-hidden="true">
        <Scenery hour={session.town.hour}/>
        <Company/>
      </svg>
      for place in Place.all { <Signpost place={place}/> }
    </div>
    <p class="caption">
      if @can_travel {
        "Choose where to be at "
        <b>{clock(@next_hour)}</b>
        ". Small faces are who your timetable expects there."
      } else {
        "There's no time left to go anywhere."
      }
    </p>
  </section>
}

view Company() {
  here = session.town.here()
  company = session.town.stage.people_at(here)

  // Only you are seen to walk, so the others' keys change with the place.
  for index, person in company key (person, if person == :you { Place.inn } else { here }) {
    x = doorstep(here).x + index * 30 - (company.size - 1) * 15
    <g
      class="figure"
      class.you={person == :you}
      data-person={person.name}
      style.translate="{x}px {doorstep(here).y + 6}px"
    >
      <Figure person={person} stance={session.town.stance(person)}/>
    </g>
  }
}

view Signpost(place: Place) {
  is_here = place == session.town.here()
  people = @expected.filter(((_, at)) => at == place).map(((person, _)) => person)

  <button
    class="plain signpost"
    class.here={is_here}
    data-place={place.name}
    style.left="{F64(doorstep(place).x) * 100.0 / F64(width)}%"
    style.top="{F64(doorstep(place).y) * 100.0 / F64(height)}%"
    aria-label={place.title}
    aria-description={description(is_here, people)}
    disabled={not @can_travel}
    on.click={session.play(:go(place))}
  >
    <span class="name">{place.title}</span>
    <span class="expected">
      for person in people {
        <span
          class="guess"
          class.doubtful={session.town.is_awake(person)}
          data-person={person.name}
        >
          <Portrait person={person} stance={session.town.stance(person)}/>
        </span>
      }
    </span>
  </button>
}

fn description(is_here: Bool, people: [Person]) -> Text {
  names = if people.is_empty() {
    "nobody that you know of"
  } else {
    people.map(it => it.title).join(", ")
  }

  "{if is_here { "Stay here" } else { "Go here" }}. Expected: {names}."
}
