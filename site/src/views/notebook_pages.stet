// Your notebook, which is open under the map.
import widgets/tabs
import ../art/faces { Portrait }
import ../art/things { ThingLabel }
import ../rules/cast { Person, Thing, residents }
import ../rules/ending
import ../rules/notebook
import ../session
import ../words/jottings { clue_words, longing, need }
import ./badge { Badge }
import ./journal { Bookmark, Journal }
import ./timetable { Timetable }

table Leaf  | title: Str {
  timetable | "Timetable"
  people    | "People"
  things    | "Things"
  journal   | "Journal"
}

var leaf = Leaf.timetable
var bookmark: Bookmark? = none

pub action open_journal(teller: Person, day: Int) {
  restart if running

  @leaf = :journal
  @bookmark = Bookmark { teller, day }
  await next_draw()
  Window.focus("journal-day")
  Window.scroll_to("your-notebook")
}

fn turn_to(chosen: Leaf) {
  if chosen != @leaf { @bookmark = none }
  @leaf = chosen
}

pub view Notebook() {
  task open_at_the_timetable { turn_to(:timetable) }

  task drop_the_bookmark {
    restart on session.town.day

    @bookmark = none
  }

  <section class="notebook" id="your-notebook" aria-label="Your notebook">
    <tabs.Tabs
      id="notebook"
      aria-label="Your notebook"
      items={Leaf.all}
      selected={@leaf}
      on.select={turn_to(value)}
    >
      view label(leaf) { {leaf.title} }
    </tabs.Tabs>
    <tabs.Panel id="notebook">
      match @leaf {
        :timetable => <Timetable/>
        :people => <People/>
        :things => <Things/>
        :journal => <Journal bookmark={edit @bookmark}/>
      }
    </tabs.Panel>
  </section>
}

view People() {
  <p class="muted">
    "Someone who remembers stays ready for Wednesday. A sleeper is only ready if it happens on the last Tuesday."
  </p>
  <div class="cards">
    for person in residents { <Profile person={person}/> }
  </div>
}

view Profile(person: Person) {
  stance = session.town.stance(person)

  <article class="profile" data-person={person.name}>
    <Portrait person={person} stance={stance}/>
    <div>
      <h3>"{person.title}, {person.trade}"</h3>
      <Badge fate={ending.fate(session.town, person)}/>
      if notebook.has_talked_to(session.your_mind, person) {
        <p><i>"Wishes for"</i>{longing(person)}</p>
        <p><i>"To be ready, needs"</i>{need(person)}</p>
      } else {
        <p class="muted">"You haven't talked yet."</p>
      }
    </div>
  </article>
}

view Things() {
  <div class="cards">
    for thing in notebook.known_things(session.your_mind) { <Whereabouts thing={thing}/> }
  </div>
}

view Whereabouts(thing: Thing) {
  <article class="whereabouts" data-thing={thing.name}>
    <h3><ThingLabel thing={thing}/></h3>
    if notebook.best_clue(session.your_mind, thing) is some(clue) {
      <p>{clue_words(clue)}</p>
    } else {
      <p class="muted">"You've only heard of it."</p>
    }
    if session.your_recall.holder(thing) is some(holder) {
      <p class="today">
        if holder == :you { "It's in your pocket." } else { "Last seen today with {holder.title}." }
      </p>
    }
  </article>
}
