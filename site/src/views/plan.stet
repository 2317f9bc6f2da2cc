// The three jobs that end the loop, and who has taken each one on today.
import ../art/things { ThingIcon }
import ../rules/cast { Station, residents }
import ../session
import ../words/narration { capitalized }

pub view Plan() {
  <ul class="plan" aria-label="To end Tuesday">
    for station in Station.all {
      status = status_of(station)
      <li class.covered={status is not none}>
        <span class="emblem"><ThingIcon thing={station.thing}/></span>
        <div>
          <b>"{capitalized(station.job)} at midnight"</b>
          <small>
            {status else "Get the {station.thing.title} to the {station.place.title.lower_ascii()}"}
          </small>
        </div>
      </li>
    }
  </ul>
}

fn status_of(station: Station) -> Text? {
  volunteers = residents.filter(person => session.your_recall.promise_of(person) == :keep(station))
  names = volunteers.map(person => person.title).join(" and ")
  match (volunteers.is_empty(), session.pockets.has(station.thing)) {
    (true, false) => none
    (true, true) => "You have the {station.thing.title}. Be {station.place.phrase} at 10 pm"
    (false, false) => "{names} promised"
    (false, true) => "{names} promised, but you have the {station.thing.title}"
  }
}
