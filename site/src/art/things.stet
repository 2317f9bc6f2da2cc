// A thing's name, with its icon.
import icons { Icon }
import ../rules/cast { Thing }

pub view ThingLabel(thing: Thing) {
  <span class="thing"><ThingIcon thing={thing}/>{thing.title}</span>
}

pub view ThingIcon(thing: Thing) { <Icon name={drawing(thing)}/> }

table drawing(thing: Thing) -> icons.Drawing {
  :oil      => icons.flame
  :clapper  => icons.bell
  :crank    => icons.wrench
  :loaf     => icons.wheat
  :cake     => icons.cake
  :letter   => icons.mail
  :tin      => icons.coins
  :flowers  => icons.flower_2
  :novel    => icons.book_open
  :fiddle   => icons.music
  :spyglass => icons.telescope
  :ball     => icons.volleyball
  :kite     => icons.wind
  :rod      => icons.fish
}
