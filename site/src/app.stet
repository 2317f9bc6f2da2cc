import widgets/dialog
import widgets/tooltips
import ./rules/cast { Hour, clock, last_hour }
import ./session
import ./views/help { Help }
import ./views/map { TownMap }
import ./views/midnight { Midnight }
import ./views/notebook_pages { Notebook }
import ./views/plan { Plan }
import ./views/scene { Scene }
import ./views/wednesday { Wednesday }

// No button erases any of a game until you've said yes. Any other save only adds a move to it.
claim before session.rewind_to(_) { dialog.confirm returned true }
claim never uses Storage.set except [session.play, session.rewind_to]

var shows_help = false

action ask_to_start_over() {
  skip if running

  is_sure = await dialog.confirm(
    "Start over?",
    detail: "Everyone goes back to sleep, and your notebook is wiped.",
    accept: "Forget everything",
    decline: "Keep playing",
    is_destructive: true,
  )
  if is_sure { session.start_over() }
}

view Page() {
  <div class="page">
    <header class="masthead">
      <h1>"Who Else Remembers"</h1>
      if session.game.phase != :wednesday { <Dial day={session.town.day} now={session.town.hour}/> }
      <div class="row end tools">
        <button class="ghost" on.click={@shows_help = true}>"How to play"</button>
        <button class="ghost" disabled={not session.has_begun} on.click={ask_to_start_over()}>
          "Start over"
        </button>
      </div>
    </header>
    <main>
      if session.has_lost_the_save {
        <p class="alert warning lost-save" role="alert">
          "Your saved game couldn't be read, so this is a new one."
        </p>
      }
      match session.game.phase {
        :daytime => <div class="day"><Plan/><div class="play"><TownMap/><Scene/></div></div>
        :midnight => <Midnight key={session.town.day}/>
        :wednesday => <Wednesday/>
      }
      if session.game.phase != :wednesday { <Notebook/> }
    </main>
    if @shows_help { <Help on.close={@shows_help = false}/> }
    <dialog.ConfirmDialog/>
    <tooltips.Tooltips/>
  </div>
}

view Dial(day: Int, now: Hour) {
  <div class="dial">
    <p role="status">
      "Tuesday no. {day}, "
      <b>
        if session.game.phase == :daytime { {clock(now)} } else { "midnight" }
      </b>
    </p>
    <span class="hours" aria-hidden="true">
      for hour in 0..=last_hour { <i class.past={hour < now} class.now={hour == now}></i> }
    </span>
  </div>
}
