// What someone has been seen to do this hour.
import ../rules/cast { Person }
import ../session
import ../words/narration { sentence, subject }

pub view Happenings(person: Person) {
  // Doing the same thing twice only gets one line.
  lines = Set.of(
    session.scene.filter(event => subject(event) == person).filter_map(event => sentence(event))
  )

  <ul class="happenings" aria-live="polite">
    for line in lines { <li>{line}</li> }
  </ul>
}
