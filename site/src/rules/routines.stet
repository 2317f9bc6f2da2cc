// The Tuesday that everyone has if nothing disturbs it.
import ./cast { Person, Place }
import ./step { Step, Task, Worry }

// It has a step for each hour.
pub type Routine = [Step; 9]

pub table routine(person: Person) -> Routine {
  :you    => [at(:inn, "stay in bed"); 9]
  :mara   => mara
  :ines   => ines
  :felix  => felix
  :tobias => tobias
  :agnes  => agnes
  :pip    => pip
  :bram   => bram
}

fn at(place: Place, doing: Literal, task: Task = :idle) -> Step {
  Step { place, task, reason: :habit(:plain(doing)) }
}

fn worried_at(place: Place, worry: Worry, task: Task = :idle) -> Step {
  Step { place, task, reason: :habit(:worried(worry)) }
}

const mara: Routine = [
  at(:bakery, "has been kneading since four."),
  at(:bakery, "opens the oven, and then the shop.", task: :make(:loaf)),
  at(:bakery, "serves the morning rush, yawning."),
  at(:bakery, "keeps one bun back, and watches the door.", task: :meet(:ines)),
  at(:inn, "delivers rolls, and reads one page of a novel standing up."),
  at(:bakery, "pipes a very careful 10 in blue icing.", task: :make(:cake)),
  at(:bakery, "scrubs trays."),
  at(:quay, "takes the long way home, past the ferry."),
  at(:bakery, "sets her alarm for four."),
]

const ines: Routine = [
  at(:quay, "frowns at the fog across the harbor mouth."),
  at(:quay, "chalks NO SAILINGS on the board, and opens the hold."),
  at(:quay, "unloads the freight.", task: :leave(:oil)),
  at(:bakery, "has come for a bun, and to not say something.", task: :meet(:mara)),
  at(:yard, "has come about the ferry's rudder.", task: :meet(:bram)),
  at(:quay, "coils a rope that was already coiled."),
  at(:chapel, "looks at the sea pinks on the wall, hands in pockets."),
  at(:inn, "plays dominoes badly."),
  at(:quay, "turns in aboard the ferry."),
]

const felix: Routine = [
  at(:inn, "eats a kipper, and drums a reel on the table."),
  at(:post, "sorts the mail."),
  at(:yard, "delivers a red envelope from the bank, and looks sorry."),
  at(:quay, "has come for the lighthouse's parcel.", task: :pick_up(:oil)),
  at(:lighthouse, "gets his breath back after the hill.", task: :hand(:oil, to: :tobias)),
  at(:mill, "hums to the ducks, who don't judge."),
  at(:post, "sweeps behind the counter for once.", task: :uncover(:letter)),
  at(:post, "packs Wednesday's mailbag, for the mainland.", task: :pick_up(:letter)),
  at(:inn, "looks at the empty stage, and orders a half."),
]

const tobias: Routine = [
  at(:lighthouse, "writes up the last page of the log."),
  at(:post, "asks whether there's anything for him.", task: :meet(:felix)),
  at(:lighthouse, "packs forty years into one trunk."),
  at(:lighthouse, "polishes brass that's already bright."),
  worried_at(:lighthouse, :no_oil, task: :wait_for(:oil)),
  at(:lighthouse, "locks the lamp room, and unlocks it again."),
  at(:beach, "walks the tide line, slowly."),
  at(:inn, "sits through a speech in his honor."),
  at(:inn, "can't face the walk home."),
]

const agnes: Routine = [
  at(:chapel, "carries her old dog Bosun down the cottage step."),
  at(:bakery, "has come to beg a crust for Bosun.", task: :meet(:mara)),
  at(:chapel, "turns out the vestry cupboard.", task: :uncover(:fiddle)),
  at(:inn, "orders the beef, and passes it under the table."),
  at(:post, "telephones the vet. Yes, Wednesday. Yes, nine o'clock."),
  at(:beach, "sits with Bosun, who waits for her to throw something."),
  at(:beach, "lets Bosun sniff every stone."),
  at(:inn, "has the seat by the fire, for the dog's sake."),
  at(:chapel, "sits up with Bosun."),
]

const pip: Routine = [
  at(:inn, "checks the calendar, and sighs loudly."),
  at(:quay, "dangles bacon at the crabs."),
  at(:bakery, "has been sent for the inn's bread.", task: :pick_up(:loaf)),
  at(:inn, "dries glasses, and drops hints about tomorrow."),
  at(:beach, "digs for pirate treasure.", task: :uncover(:crank)),
  at(:beach, "claims the beach for the crown.", task: :pick_up(:crank)),
  at(:yard, "has forty questions about boats.", task: :meet(:bram)),
  at(:inn, "is told that it's bedtime."),
  at(:inn, "listens from the top of the stairs."),
]

const bram: Routine = [
  at(:yard, "adds up the same column of figures again."),
  at(:yard, "files the chapel's bell clapper.", task: :offer_swap),
  at(:yard, "works on, with his stomach rumbling.", task: :offer_swap),
  at(:yard, "heaves an old dinghy over.", task: :uncover(:ball)),
  at(:yard, "has a rudder ready to be looked at.", task: :meet(:ines)),
  worried_at(:post, :bank_call),
  worried_at(:yard, :last_sweep, task: :offer_swap),
  at(:mill, "stares at the pond where his father used to fish."),
  at(:inn, "makes a glass of water last."),
]
