# Reviews

## 2027-01-09, at 0642163

One small bug, and five things for the owner to decide. I found no lost game, panic or wrong ending.

**Tried,** on the released page in Chromium:
- 21 random games of 500 steps, mostly clicks. Each of about 3,400 talks opened as my own record of the
  timetable said it should, the timetable agreed with who was there, and a reload changed nothing.
- Double clicks on midnight, waking, taking, comparing notes and stories, at eight screen sizes. Each
  made one move. Every sign on the map takes its own tap, down to 320 px.
- Going back from the ending and starting over, declined and then accepted, with a second tab open.
- A save cut short, storage that's full and storage that's blocked. The page says so each time.
- Long games with everyone awake. 50 Tuesdays load in under 3 s and 150 in 11 s, and at 100 a move
  takes about 0.2 s.

I also searched 150 random games of the rules alone for things that are said but aren't so.

Each input below starts a new game. To idle is to stay at the inn until midnight.

### Bug

**Ines "still hasn't found Mara" just after she has found her.**
- Input: take the novel at 6 am, and give it to Mara at the bakery at 8. Be at the inn at 2 pm, where
  Ines and Mara both are. Be at the chapel at 4.
- Right answer: nothing says that Ines hasn't found Mara, since she came to the inn to look for her,
  and Mara was there.
- It did: her card and the Journal say "Ines still hasn't found Mara, and has started to worry."
- It happens even after the posy. Idle, wake Mara, and ask her to go through her old routine. Take the
  posy at the chapel at 8, give it to Ines on the quay at 10, and be at the inn at noon and 2 pm:
  "Ines gives Mara the posy." Talk with Ines at the chapel at 4. The same card has "still hasn't
  found Mara" and "she said yes before I'd finished it."

### For the owner to decide

1. **Should Pip hunt for a crank that nobody has touched?** Take the kite at the tide mill at 8 am,
   give it to Pip at the bakery at 10, and talk with him. His 6 pm cell is Boatyard. The kite takes
   the hour when he digs, so at 4 pm he "finds no gate crank", though it's still buried there. At 6
   he's at the tide mill, having "found his treasure gone". He also misses it, and isn't at the
   boatyard, if you take the loaf at 8 and give it to him at the inn at 2 pm, though README.md says
   that he then goes on as if he'd never missed the loaf.
2. **Should "Never found Mara." head a day when they met?** Idle, wake Ines, and ask her to take the
   oil to Mara. Idle, and hear her story. The verdict is "Never found Mara.", above a noon when "Ines
   gives Mara the posy", with the oil in her pocket. It follows the rule for verdicts, but hides that
   a helper does only one thing an hour.
3. **Should a sleeper who's ready have the badge?** Take the cake at the bakery at 4 pm, and give it
   to Pip at the boatyard at 6. He's ready, and talks that way, but his card has no badge and People
   says only "Sleeper". README.md says that the badges show who's ready, since they're your score,
   and the ending does count sleepers.
4. **Should a sleeper refuse a helper in the very hour that they miss the thing?** README.md names
   this gap, and an ordinary favor reaches it. Talk with Pip, idle, and wake Felix. Compare notes,
   ask him to take the crank to Pip, idle, and hear his story. At 4 pm it has "Pip won't take the
   gate crank. Pip finds no gate crank here." Felix doesn't try again, and it's "Refused by Pip."
5. **Should someone you wake speak of a talk that they slept through?** Talk with Pip, idle through
   two Tuesdays, wake him, and compare notes. He has no "We last talked". README.md says so, and it
   fits SPEC.md's reset, but the ticket says only "when our last talk was".
