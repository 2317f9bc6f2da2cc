// Your timetable of the town, and how dependable each Tuesday has turned out to be.
import fields
import extra/data_table
import ../art/faces { Portrait }
import ../rules/cast { Hour, Person, clock, last_hour, residents }
import ../rules/game { Tuesday, entries_a_day }
import ../rules/notebook { Entry }
import ../session
import ../words/narration { provenance }

data Row { person: Person }
Row is fields.Fields

fn columns() -> List<data_table.Column> {
  var columns: List<data_table.Column> = [data_table.column("person", "Resident", sortable: false)]
  for hour in 0..=last_hour {
    columns.push(data_table.column("{hour}", clock(hour), sortable: false, has_data: false))
  }

  columns
}

// A grid of residents and hours. The ending uses it too, with cells of its own.
pub view HourGrid(label: Str, now: Hour? = none, slot: view(Person, Hour)) {
  live table =
    data_table.table(residents.map(person => Row { person }), row => row.person.name, columns())

  <data_table.Table table={@table} label={label} cards={false} class="hour-grid pin-first">
    view cell(row, field) {
      if Hour.of(field.to_int() else -1) is some(hour) {
        <div class="slot" class.now={hour == now} data-person={row.person.name} data-hour={hour}>
          slot(row.person, hour)
        </div>
      } else {
        <span class="who">
          <Portrait person={row.person} stance={session.town.stance(row.person)}/>
          {row.person.title}
        </span>
      }
    }
  </data_table.Table>
}

pub view Timetable() {
  <HourGrid label="Your timetable" now={session.town.hour}>
    view slot(person, hour) {
      if notebook.entry(session.your_mind, person, hour) is some(entry) {
        <Note person={person} entry={entry}/>
      }
    }
  </HourGrid>
  <p class="key">
    <span><span class="place">"Seen"</span>" by you"</span>
    <span><span class="place told">"Told"</span>" to you"</span>
    <span><span class="place doubtful">"Doubtful"</span>" now that they remember"</span>
    <span><del>"Crossed out"</del>" by later news"</span>
    <span><del>"Crossed out"</del>" alone if you looked, and they weren't there"</span>
  </p>
  if not session.game.tuesdays.is_empty() { <Dependability tuesdays={session.game.tuesdays}/> }
}

view Note(person: Person, entry: Entry) {
  if entry.seen_empty_on is some(day) {
    <del tabindex="0" data-tip="Not there on Tuesday no. {day}.">{entry.latest.place.title}</del>
    return
  }

  <span
    class="place place-{entry.latest.place.name}"
    class.told={entry.latest.is_hearsay}
    class.doubtful={session.town.is_awake(person) and entry.latest.day < session.town.day}
    tabindex="0"
    data-tip={provenance(person, entry.latest, session.your_mind.memories)}
  >
    {entry.latest.place.title}
  </span>
  if entry.crossed_out is some(place) { <del>{place.title}</del> }
}

view Dependability(tuesdays: List<Tuesday>) {
  <h3>"How much of each Tuesday ran to the old timetable"</h3>
  <ol class="dependability">
    for index, tuesday in tuesdays key index {
      percent = tuesday.entries_as_usual * 100 / entries_a_day
      <li>
        <b>"{percent}%"</b>
        <span class="bar" style.height="{percent}px"></span>
        <span>"No. {index + 1}"</span>
        <small>"{tuesday.wakened} woken"</small>
      </li>
    }
  </ol>
}
