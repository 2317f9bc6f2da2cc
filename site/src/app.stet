import widgets/tooltips
import ./rules/cast { Hour, clock, last_hour }
import ./session
import ./views/map { TownMap }
import ./views/midnight { Midnight }
import ./views/notebook_pages { Notebook }
import ./views/plan { Plan }
import ./views/scene { Scene }
import ./views/wednesday { Wednesday }

view Page() {
  <div class="page">
    <header class="masthead">
      <h1>"Who Else Remembers"</h1>
      if session.game.phase != :wednesday { <Dial day={session.town.day} now={session.town.hour}/> }
    </header>
    <main>
      match session.game.phase {
        :daytime => <div class="day"><Plan/><div class="play"><TownMap/><Scene/></div></div>
        :midnight => <Midnight/>
        :wednesday => <Wednesday/>
      }
      if session.game.phase != :wednesday { <Notebook/> }
    </main>
    <tooltips.Tooltips/>
  </div>
}

view Dial(day: Int, now: Hour) {
  <div class="dial">
    <p role="status">
      "Tuesday no. {day}, "
      <b>
        if session.game.phase == :daytime { {clock(now)} } else { "midnight" }
      </b>
    </p>
    <span class="hours" aria-hidden="true">
      for hour in 0..=last_hour { <i class.past={hour < now} class.now={hour == now}></i> }
    </span>
  </div>
}
