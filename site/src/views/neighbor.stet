// Someone who's with you, and what you can do with them.
import widgets/menus
import ../art/faces { Portrait }
import ../art/things { ThingLabel }
import ../rules/cast { Person }
import ../rules/ending
import ../rules/game { Move }
import ../rules/story { remark }
import ../session
import ../words/answers { last_answer }
import ../words/narration { step_words }
import ../words/speech
import ../words/story_words { remark_words, verdict_words }
import ./badge { Badge }
import ./favor { FavorDialog }
import ./happenings { Happenings }
import ./notebook_pages

pub view Neighbor(person: Person) {
  stance = session.town.stance(person)
  fate = ending.fate(session.town, person)
  (day, hour) = (session.town.day, session.town.hour)
  step = session.town.stage.step(person)
  doing = step_words(step, day, hour, session.your_mind.memories)
  carried = session.town.stage.things(:held(person))
  answer = last_answer(session.town, person, session.scene)

  <article class="neighbor" id="neighbor-{person.name}" data-person={person.name}>
    <Portrait person={person} stance={stance}/>
    <div>
      <p class="doing"><b>{person.title}</b>" {doing}"</p>
      <p class="tags">
        if fate != :unaware { <Badge fate={fate}/> }
        if step.reason is :detour(_) { <span class="badge warning">"Off routine"</span> }
        for thing in carried { <ThingLabel thing={thing}/> }
      </p>
      <div aria-live="polite">
        if answer?.greeting is some(it) {
          <q class="greeting">{speech.greet(it, day)}</q>
        }
      </div>
      if answer?.words is some(words) { <q>{words}</q> }
      <Happenings person={person}/>
      <div aria-live="polite"><JustTold person={person}/></div>
      <Actions person={person}/>
    </div>
  </article>
}

// The upshot of a story that they've told you this hour.
view JustTold(person: Person) {
  story = session.game.stories.get(person) else return

  if (story.told_on, story.told_at) != (session.town.day, session.town.hour) { return }

  day = story.last_finished_day()

  <div class="just-told">
    if story.verdict(day) is some(verdict) {
      <small>"Of Tuesday no. {day}:"</small>
      <q class="verdict">{verdict_words(verdict)}</q>
    }
    if remark(session.town.mind(person), session.town.day) is some(it) {
      <q class="remark">{remark_words(it)}</q>
    }
    <button
      class="link"
      aria-label="Read Tuesday no. {day} in the Journal: {person.title}"
      on.click={notebook_pages.open_journal(person, day)}
    >
      "Read Tuesday no. {day} in the Journal"
    </button>
  </div>
}

view Actions(person: Person) {
  var is_asking = false

  // In a crowd, their answer may come below the fold.
  action make(move: Move) {
    restart if running

    @is_asking = false
    session.play(move)
    await next_draw()
    Window.scroll_into_view("neighbor-{person.name}")
  }

  verb = if session.town.will_help(person) { "Compare notes" } else { "Talk" }

  <div class="row actions">
    <button class="small" aria-label="{verb} with {person.title}" on.click={make(:talk(person))}>
      {verb}
    </button>
    if session.game.allows(:ask_favor(person, :usual_day)) {
      <button class="small" aria-label="Ask {person.title} a favor" on.click={@is_asking = true}>
        "Ask a favor…"
      </button>
      if @is_asking {
        <FavorDialog
          ally={person}
          on.ask={make(:ask_favor(person, value))}
          on.close={@is_asking = false}
        />
      }
    }
    if session.game.allows(:hear_story(person)) {
      <button
        class="small"
        aria-label="Hear their story: {person.title}"
        on.click={make(:hear_story(person))}
      >
        "Hear their story"
      </button>
    }
    if not session.pockets.is_empty() {
      <menus.Menu class="small" aria-label="Give to {person.title}">
        view label() { "Give…" }
        for thing in session.pockets {
          <menus.MenuItem on.click={make(:give(thing, to: person))}>
            <ThingLabel thing={thing}/>
          </menus.MenuItem>
        }
      </menus.Menu>
    }
    for thing in session.town.stage.things(:held(person))
        if session.game.allows(:ask_for(thing, from: person)) {
      <button class="small" on.click={make(:ask_for(thing, from: person))}>
        "Ask for the {thing.title}"
      </button>
    }
  </div>
}
