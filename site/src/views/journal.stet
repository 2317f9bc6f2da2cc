// The days that you've lived, and those that you've been told of.
import ../rules/cast { Person, clock, residents }
import ../rules/notebook
import ../rules/story { Story }
import ../session
import ../words/story_words { scene_words, verdict_words }

pub data Bookmark { teller: Person, day: Int }

// With no bookmark, it's open at your own today.
pub view Journal(edit bookmark: Bookmark?) {
  live story = session.game.stories.get(@bookmark?.teller else :you)
    else Story(session.your_mind, session.town.day, session.town.hour)

  // Not everyone's story has every day.
  live day = (@bookmark?.day else session.town.day).clamp(@story.first_day(), @story.last_day())
  live tellers = residents.filter(person => session.game.stories.has(person))

  fn turn_to(teller: Person, wanted: Int) { @bookmark = Bookmark { teller, day: wanted } }

  <div class="row pager">
    <button
      class="small"
      disabled={@day <= @story.first_day()}
      on.click={turn_to(@story.teller, @day - 1)}
    >
      "Earlier"
    </button>
    <h3 id="journal-day" tabindex="-1">"Tuesday no. {@day}"</h3>
    <button
      class="small"
      disabled={@day >= @story.last_day()}
      on.click={turn_to(@story.teller, @day + 1)}
    >
      "Later"
    </button>
    if not @tellers.is_empty() {
      <select aria-label="Whose days" value={@story.teller} on.change={turn_to(value, @day)}>
        <option value={Person.you.name}>"My own days"</option>
        for person in @tellers {
          <option value={person.name}>"{person.title}'s days"</option>
        }
      </select>
    }
  </div>
  if @story.verdict(@day) is some(verdict) { <p class="day-verdict">{verdict_words(verdict)}</p> }
  <ol class="journal">
    for scene in notebook.scenes_on(@story, @day) key scene.hour {
      <li>
        <b>{clock(scene.hour)}</b>
        <span class="place place-{scene.place.name}">{scene.place.title}</span>
        <p>{scene_words(@story, scene)}</p>
      </li>
    }
  </ol>
  if @story.teller != :you and @day == @story.last_day() {
    <p class="story-end muted">"That's as much as {@story.teller.title} has told you."</p>
  }
}
