// Asking someone who remembers for a favor.
import widgets/dialog
import ../art/faces { Portrait }
import ../art/things { ThingIcon }
import ../rules/cast { Person, Station, Thing, residents }
import ../rules/notebook
import ../rules/step { Favor }
import ../session
import ../words/narration { capitalized }
import ../words/replies { recollection }

pub view FavorDialog(ally: Person, on.ask: Favor, on.close) {
  <dialog.Dialog class="favors" aria-label="A favor from {ally.title}" on.close={on.close()}>
    <header>
      <Portrait person={ally} stance={session.town.stance(ally)}/>
      <div>
        <h2>"A favor from {ally.title}"</h2>
        <p class="muted">"It replaces any other, and lasts until midnight."</p>
      </div>
    </header>
    for station in Station.all {
      <button class="plain choice" data-station={station.name} on.click={on.ask(:keep(station))}>
        <b><ThingIcon thing={station.thing}/>"{capitalized(station.job)} at midnight"</b>
        <q>{recollection(session.town.outlook(ally), station.thing)}</q>
      </button>
    }
    <button class="plain choice usual" on.click={on.ask(:usual_day)}>
      <b>"Go through your old routine"</b>
      <span class="muted">"For the sleepers who count on it."</span>
    </button>
    <Delivery ally={ally} on.ask={on.ask(value)}/>
    <footer><button class="ghost" on.click={on.close()}>"Never mind"</button></footer>
  </dialog.Dialog>
}

view Delivery(ally: Person, on.ask: Favor) {
  var thing = Thing.oil
  var recipient: Person? = none

  <form class="choice" on.submit={if @recipient is some(to) { on.ask(:bring(@thing, to)) }}>
    <div class="row">
      <b>"Take the"</b>
      <select aria-label="What to take" value={edit @thing}>
        for known in notebook.known_things(session.your_mind) {
          <option value={known.name}>{known.title}</option>
        }
      </select>
      <b>"to"</b>
      <select aria-label="Who to take it to" value={edit @recipient}>
        <option value="">"whom?"</option>
        for person in residents if person != ally {
          <option value={person.name}>{person.title}</option>
        }
      </select>
      <button class="small end" disabled={@recipient is none}>"Ask"</button>
    </div>
    <q>{recollection(session.town.outlook(ally), @thing)}</q>
  </form>
}
