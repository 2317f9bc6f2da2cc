# Reviews

## 2027-01-09, at 0642163

One small bug, and five things for the owner to decide. I found no lost game, panic or wrong ending.

**Tried,** on the released page in Chromium:
- 21 random games of 500 steps, mostly clicks. Each of about 3,400 talks opened as my own record of the
  timetable said it should, the timetable agreed with who was there, and a reload changed nothing.
- Double clicks on midnight, waking, taking, comparing notes and stories, at eight screen sizes. Each
  made one move. Every sign on the map takes its own tap, down to 320 px.
- Going back from the ending and starting over, declined and then accepted, with a second tab open.
- A save cut short, storage that's full and storage that's blocked. The page says so each time.
- Long games with everyone awake. 50 Tuesdays load in under 3 s and 150 in 11 s, and at 100 a move
  takes about 0.2 s.

I also searched 150 random games of the rules alone for things that are said but aren't so.

Each input below starts a new game. To idle is to stay at the inn until midnight.

### Bug

**Ines "still hasn't found Mara" just after she has found her.**
- Input: take the novel at 6 am, and give it to Mara at the bakery at 8. Be at the inn at 2 pm, where
  Ines and Mara both are. Be at the chapel at 4.
- Right answer: nothing says that Ines hasn't found Mara, since she came to the inn to look for her,
  and Mara was there.
- It did: her card and the Journal say "Ines still hasn't found Mara, and has started to worry."
- It happens even after the posy. Idle, wake Mara, and ask her to go through her old routine. Take the
  posy at the chapel at 8, give it to Ines on the quay at 10, and be at the inn at noon and 2 pm:
  "Ines gives Mara the posy." Talk with Ines at the chapel at 4. The same card has "still hasn't
  found Mara" and "she said yes before I'd finished it."

### For the owner to decide

1. **Should Pip hunt for a crank that nobody has touched?** Take the kite at the tide mill at 8 am,
   give it to Pip at the bakery at 10, and talk with him. His 6 pm cell is Boatyard. The kite takes
   the hour when he digs, so at 4 pm he "finds no gate crank", though it's still buried there. At 6
   he's at the tide mill, having "found his treasure gone". He also misses it, and isn't at the
   boatyard, if you take the loaf at 8 and give it to him at the inn at 2 pm, though README.md says
   that he then goes on as if he'd never missed the loaf.
2. **Should "Never found Mara." head a day when they met?** Idle, wake Ines, and ask her to take the
   oil to Mara. Idle, and hear her story. The verdict is "Never found Mara.", above a noon when "Ines
   gives Mara the posy", with the oil in her pocket. It follows the rule for verdicts, but hides that
   a helper does only one thing an hour.
3. **Should a sleeper who's ready have the badge?** Take the cake at the bakery at 4 pm, and give it
   to Pip at the boatyard at 6. He's ready, and talks that way, but his card has no badge and People
   says only "Sleeper". README.md says that the badges show who's ready, since they're your score,
   and the ending does count sleepers.
4. **Should a sleeper refuse a helper in the very hour that they miss the thing?** README.md names
   this gap, and an ordinary favor reaches it. Talk with Pip, idle, and wake Felix. Compare notes,
   ask him to take the crank to Pip, idle, and hear his story. At 4 pm it has "Pip won't take the
   gate crank. Pip finds no gate crank here." Felix doesn't try again, and it's "Refused by Pip."
5. **Should someone you wake speak of a talk that they slept through?** Talk with Pip, idle through
   two Tuesdays, wake him, and compare notes. He has no "We last talked". README.md says so, and it
   fits SPEC.md's reset, but the ticket says only "when our last talk was".

## 2027-01-09, a second look, at 7403f61

Five bugs, none of them grave, and three things for the owner to decide. I found no lost game or
panic. The code hasn't changed since the review above, so its findings still stand.

**Tried,** where that review didn't look:
- The ending's words, against what had happened on the last Tuesday.
- 3,000 random games of the rules alone, of up to six Tuesdays, searching for helpers who overlook
  what's in front of them, gifts that come to nothing, and stories that the notebook doesn't take in.
- A winning day by keyboard alone, dark mode, forced colors, a phone on its side, and the ending from
  320 to 390 px.
- Double clicks in the dialogs and the Give menu at six screen sizes, and closing the favor form and
  that menu by a click on the map. None made a stray move.

I saw each finding below on the released page in Chromium. Each input starts a new game. To idle is
to stay at the inn until midnight, and an hour that isn't named is spent there too.

### Bugs

**1. The ending says that Bram's tin is still behind its brick, when he has it in his pocket.**
- Input: idle and wake Ines, then idle and wake Bram. Ask Ines to light the lamp, and Bram to ring
  the bell. Take the crank on the beach at 2 pm, be at the chapel at 8 pm, and open the gate at
  midnight. Bram digs out the tin by himself at 10 am, and at 8 pm his card shows it.
- Right answer: an ending that fits the Tuesday that counted, on which Bram found the tin and kept it.
- It did: "Behind a brick in the mill, four hundred and six pounds go on waiting." If you're at the
  chapel at 10 pm instead, he says "unless Father's savings tin turns up" with the tin on his card.
- The ending says the same when Tobias has uncovered the tin, and you've carried it off.
- Tobias has the like. Be on the beach at 2 pm and at the post office at 6, and wake Ines. Idle, and
  wake Tobias. Compare notes with him, and ask him to open the gate and Ines to light the lamp. Take
  the loaf at the bakery at 8 am, give it to Bram at the boatyard at 10, and ring the bell at midnight.
  Tobias ends the day holding his daughter's letter, and "supposes that his daughter has been busy."

**2. A helper doesn't know where to get a thing that's lying in front of them.**
- Input: take the loaf at the bakery at 8 am, idle, and wake Pip. Be at the bakery at 8 am, where he
  watches Mara set out the loaf. Leave it there, and ask him to take the loaf to Bram.
- Right answer: he knows where it is. He has just seen it, and nobody has taken it.
- It did: "I don't know where to get the loaf, so I'd have to search.", above the button "Take the
  loaf". He searches the lighthouse at 10 and the tide mill at noon, and comes back for it at 2 pm.
- The random games had the same answer for the oil, the novel, the posy and four other things.

**3. The bank turns Bram down after he has the money.**
- Input: take the oil on the quay at 10 am, see Tobias uncover the tin at the tide mill at 6 pm, and
  wake nobody. Uncover the tin there at 8 am, and give it to Bram at the boatyard at 10. At noon he
  "telephones the bank, and enjoys it." Talk with him at the post office at 4 pm.
- Right answer: nothing says that he's losing the yard, since he's ready and the tin has saved it.
- It did: one card has "Bram telephones the bank, and is told no." and "Let the bank come." At the
  boatyard at 6 he "sweeps a yard that won't be his tomorrow."

**4. A story can name a thing that your notebook never learns of.**
- Input: spend two Tuesdays at the lighthouse from 8 am, waking Mara and then Pip. Hear Pip's story at
  6 am. His Tuesday no. 2 has "Pip finds no loaf here."
- Right answer: Things lists the loaf as only heard of, as it would if you'd been there. README.md
  says of a story, as proved, "You learn of each person and thing in it".
- It did: the loaf isn't in Things, and the favor form doesn't offer it.

**5. The ending is cut off on a screen 320 px wide.**
- Input: idle and wake Ines, then idle and wake Pip. Ask Ines to light the lamp, and Pip to open the
  gate. Swap the loaf for the clapper as in bug 1, and ring the bell at midnight.
- Right answer: all of the words show, as they do at 340 px.
- It did: the first line ends "Ines lit the lamp, yo", and the button runs off its card.

### For the owner to decide

1. **Should finding the thing that they need make someone ready?** In bug 1, People says that Bram
   needs "His father's savings tin." and he has it, but the ending counts him as not ready. README.md
   says that it has to be given, but the page doesn't, and nothing hints that you should ask him for
   it and hand it back. It happens unasked: the random games had it for Bram, Tobias and Pip.
2. **Should a later detour cost a sleeper their wish?** README.md leaves open which detour wins. Idle,
   and wake Tobias. Take the fiddle at the chapel at 10 am, and give it to Felix on the quay at noon:
   "The inn at eight, then". Tobias isn't home at 2, so at 8 pm Felix is sweeping the post office, and
   never gets ready. Give it to him at the inn at 4 pm instead, and he plays. With Ines awake, Bram
   misses his fishing in the same way if he gets the rod at 10 am.
3. **Should a double click on the map cost four hours?** Double-click Quay at 6 am, and it's 10 am.
   The second click counts as staying there, so you miss 8 am, and no move can be taken back.
