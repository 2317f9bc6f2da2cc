// What someone has been seen to do this hour.
import ../rules/cast { Person }
import ../session
import ../words/narration { sentence, subject, without_repeats }

pub view Happenings(person: Person) {
  lines = without_repeats(
    session.scene.filter(event => subject(event) == person).filter_map(event => sentence(event))
  )

  <ul class="happenings" aria-live="polite">
    for line in lines { <li>{line}</li> }
  </ul>
}
