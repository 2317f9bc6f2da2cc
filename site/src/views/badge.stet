// How someone stands, on their card and in People.
import ../rules/ending { Fate }
import ../words/narration { badge_label }

pub view Badge(fate: Fate) {
  <span
    class="badge"
    class.primary={fate == :unfinished}
    class.danger={fate == :prefers_the_loop}
    class.success={fate.is_ready()}
  >
    {badge_label(fate)}
  </span>
}
