// The place where you are: what happens there, and what you can pick up.
import icons { Icon }
import ../art/things { ThingIcon, ThingLabel }
import ../rules/cast { Person, Station, Thing, residents }
import ../rules/finale
import ../session
import ../words/narration { blurb, capitalized, listed }
import ./close_up { CloseUp }
import ./happenings { Happenings }
import ./neighbor { Neighbor }

pub view Scene() {
  town = session.town
  company = town.stage.people_at(town.here()).filter(person => person != :you)

  <section class="scene" aria-label="Where you are" tabindex="-1">
    <div class="scroll" key={(town.day, town.hour)}>
      <h2 tabindex="-1" autofocus={town.day > 1 and town.hour == 0}>
        {capitalized(town.here().phrase)}
      </h2>
      if town.day == 1 and town.hour == 0 {
        <Opening/>
      } else {
        <p class="blurb">{blurb(town.here())}</p>
      }
      if town.hour == 0 { <EmptyChairs/> }
      <Company people={company.sorted_by(person => not town.will_help(person))}/>
      if company.is_empty() { <p class="alone">"Nobody else is here."</p> }
      <Happenings person={:you}/>
      if company.size <= 1 { <CloseUp/> }
    </div>
    <footer>
      <WithinReach/>
      <Pockets/>
      if session.game.allows(:await_midnight) { <StayUp/> }
    </footer>
  </section>
}

view Company(people: List<Person>) {
  <div>
    for person in people { <Neighbor person={person}/> }
    if people.size > 1 and people.last() is some(last) {
      // It's only for the eye, since Tab and a screen reader reach every card anyway.
      <div
        class="more-below"
        role="presentation"
        aria-hidden="true"
        on.click={Window.scroll_into_view("neighbor-{last.name}")}
      >
        "More people below"<Icon name={icons.arrow_down}/>
      </div>
      <div class="blank"></div>
    }
  </div>
}

view Opening() {
  <p class="opening">
    "You came to Port Tarry for one night. This is the morning when you notice that it's Tuesday "
    "again, and that nobody else has. A sampler over the bar reads:"
  </p>
  <blockquote>
    "Lamp, bell and gate, at the turn of the night:"<br/>"three who remember can set the day right."
  </blockquote>
}

view EmptyChairs() {
  absent = residents.filter(it => session.town.is_awake(it) and not session.town.is_with_you(it))

  if absent.is_empty() { return }

  names = listed(absent.map(person => "{person.title}"))

  <p class="empty-chair">
    if absent.size == 1 {
      "{names}'s chair is empty. {names} prefers the loop."
    } else {
      "{names} prefer the loop, so their chairs are empty."
    }
  </p>
}

view WithinReach() {
  things = Thing.all.filter(thing => session.game.allows(:pick_up(thing)))

  if not things.is_empty() {
    <div class="row within-reach">
      for thing in things {
        is_hidden = session.town.stage.spot(thing) is :hidden(_)
        <button class="small" on.click={session.play(:pick_up(thing))}>
          <ThingIcon thing={thing}/>
          if is_hidden { "Uncover the {thing.title}" } else { "Take the {thing.title}" }
        </button>
      }
    </div>
  }
}

view Pockets() {
  <p class="pockets">
    <b>"Your pockets"</b>
    for thing in session.pockets { <ThingLabel thing={thing}/> }
    if session.pockets.is_empty() { <span class="muted">"are empty"</span> }
  </p>
}

view StayUp() {
  your_station = Station.all.first_where(station => finale.keeper(session.town, station) == :you)

  <button class="primary" autofocus on.click={session.play(:await_midnight)}>
    if your_station is some(station) {
      "{capitalized(station.job)} at midnight"
    } else {
      "Wait for midnight"
    }
  </button>
}
