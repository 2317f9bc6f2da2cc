# Who Else Remembers

A time loop game in a web page. Port Tarry keeps having the same Tuesday, and it ends only when
three people who remember light the lamp, ring the bell and open the tide gate on one midnight.
Each night you may wake one of its seven residents. You gain a helper, and lose someone whose
movements you could predict. The ending tells who was ready for Wednesday.

Choose a place on the map, and two hours pass. Talk to whoever is there, pick things up, give them
away, and ask favors of those who remember. If a favor fails, hear their story to find out why. Your
notebook, under the map, fills in as you go. You can be out in three Tuesdays, but getting all seven
ready takes longer. The game is saved in the browser after each move.

It's written in Stet, whose pages are experimental. It needs Node 22.15 or later to build, and has
only been tried in Chromium.

    stet run --watch                  # serves it at http://127.0.0.1:8080
    stet prove --thorough
    stet test --thorough --scripts    # a few of the page tests need Chromium
    stet release                      # writes the site to site/dist

## The rules it keeps

A *sleeper* forgets each Tuesday, and the *wakened* remember. A *helper* is one of the wakened who
doesn't prefer the loop. A *task* is what a resident comes to do in an hour, such as fetch the oil,
and a *detour* is what a sleeper does in place of their routine.

The proofs cover every move of every game, and share these limits:

- They're about the rules, in site/src/rules. That the page shows the game, says the right words and
  makes the move that you clicked is only tested. The one proof about the page is the last below.
- They take the routines, detours, wishes and things' starting places as they're written.
- They don't rule out a panic.

**Things and sleepers reset exactly at midnight.**
- Proved: every day opens with each thing in its starting place, and each sleeper at the start of
  their routine, remembering only what's in front of them. Only midnight turns the day, hides a thing
  again or takes away a memory.

**A task does what it should to things, and is reported truly.**
- Proved: every hour after 6 am, each resident does the task that they came for. It's reported just as
  it happened, and each thing ends up where the last report says, or stays put. No task loses a thing
  or moves it across town, and nothing leaves a hand unless it's set out, given or swapped. Nobody
  turns down the gift that they need, and no sleeper refuses a thing that they've already found
  missing that day.
- Only tested: who goes first within an hour, and which other gifts people accept.

**The wakened keep everything that they witnessed.**
- Proved: everyone remembers the people and things in front of them, and each task done, promise made
  and thing moved there. The wakened never have a memory removed or altered, and never go back to
  sleep. Only the person you choose wakes, and only at midnight.

**People know only what they've seen or been told.**
- Proved: each new memory is of something that's really in front of them, or was told in a talk or a
  story. When you compare notes, each of you hears all that the other knew of who and what was where,
  and nothing else. Nobody overhears it. A sleeper tells you only their own plans, and is told nothing.
  Someone who prefers the loop won't compare notes.

**A story holds only what its teller witnessed, and you can read no more of it than they've told you.**
- Proved: a story is all that they've witnessed, in order, except that someone who prefers the loop
  stops after their first perfect day. It stays as it was until you ask again. You learn of each
  person and thing that they saw in it, and of nothing else.
- Only tested: that the Journal shows that story and no more, that asking again only adds to it, and
  when they warn you.

**A verdict says "Kept." just when the promise was kept.**
- Proved: a day's verdict goes by its last promise. A job is "Kept." just when they're the one doing it
  at midnight, and a delivery just when they handed the thing over after promising. A day whose last
  promise was neither, or that had none, has no verdict. A finished day's verdict never changes.
- Only tested: which other verdict they give, the hours spent on a wish, and that today has none.

**Hearing a story changes nobody's plans.**
- Proved: it leaves the clock, every thing and every resident as they were. What you learn can reach a
  helper later, when you compare notes.

**A wakened person plans only from their own memories.**
- Proved: where they go, and what for, depends only on the time, who they are, their memories, and
  their own wish and old routine. If they say that they're going by a memory, they have one of that
  person or thing, at that place on that day. A guess goes where they reckon that they've searched or
  seen least. After 6 am, they otherwise go only to their old routine, a job or their own wish. When
  they recall where someone will be, they get their newest news of that hour.
- Only tested: that reckoning, and that their plans are sensible. That includes acting on the news that
  they recall, dropping news that they've seen to be wrong, and trying a delivery until it's taken or
  refused.

**Nobody searches for a thing that they last saw lying somewhere today, unless they've since found it
gone.**
- Proved: if one of the wakened has seen a thing lying today, and has neither seen it since nor been
  back there, then that's their lead to it, and any errand to fetch it goes there. A promised job
  still takes them to its own place at 10 pm.
- Only tested: that they say where it is, and that their wish still comes first.

**A sleeper departs from routine only when something different reaches them.**
- Proved: a sleeper is on their routine, unless earlier that day they themselves were given something,
  found something missing or were stood up, in a way that doesn't happen on a Tuesday left alone.
  That's about where they are and what they do there, and not the words that are said of it.
- Only tested: which detour they take, for how long, and that they do each of its tasks.

**It takes several people to end it.**
- Proved: Wednesday comes at midnight just when three different people are at the three jobs' places,
  each with its thing. Each is either you, or a helper who promised that job that day and came to do
  it. A helper who has promised a job is at its place at 10 pm, though perhaps without its thing. Until
  Wednesday you can always move the clock on.
- Only tested: that the last of several promises is the one that a helper goes by, and that the game
  can be won. Tests win it in three days, and with everyone ready after waking the town in each of 150
  shuffled orders.

**The ending says who was ready.**
- Proved: each resident is ready just when they remember what they need. For Mara and Ines that's Ines
  giving Mara the posy. For Tobias it's having had the letter in his own hands, whether given or taken,
  for Pip the cake and for Bram the tin. None of those three ever holds his thing without being ready.
  For Felix it's playing with you there, and for Agnes it's three good afternoons. The wakened stay
  ready. They prefer the loop just when they've slept on a perfect day and aren't ready, and then you
  can't ask them for a favor or a thing. Each fate, and the count of who was ready, follow from that.
- Only tested: that a wish comes true only at its place and hour, and so once a day at most, that the
  badges agree with the fates, and where the ending says that the tin is.

**Right after you talk with a sleeper, your timetable shows where they'll really be, unless something
else reaches them.**
- Proved: for each later hour that day, the timetable has the place where they now mean to be, whatever
  you'd heard before.
- Only tested: that they do go there. Their own detour can bring on that "something else". If Pip flies
  his kite instead of digging, he later misses the crank, and goes looking for it.

**"Change of plan." names a place and hour that your timetable then shows, and a sleeper never says
that nothing's changed when a place still ahead has.**
- Proved: when you talk with a sleeper again that day, they say that nothing's changed just when your
  timetable has the same places for their hours ahead as it had after your last talk. Otherwise they
  name the earliest hour that differs, and the place that it now has. At 10 pm there's no line.
- Only tested: that a first talk has no line, the wakened's "We last talked", and how long a line stays.

**A place is never crossed out in favor of older news.**
- Proved: the timetable shows your newest news of a person at an hour, and crosses out the newest that
  differs.
- Only tested: that asking again, when nothing has changed, leaves it as it was.

**The map never expects someone where you've seen that they weren't, unless you have newer news.**
- Proved: if you've been at a place at that hour and they weren't there, the map has their face there
  only on news from a later day. The timetable says "Not there" only by your own last look, and never
  when you have newer news of them.
- Only tested: that the map has a face for everyone else whom the timetable expects.

**A move that isn't allowed changes nothing.**
- Proved: a refused move leaves the game as it was. Which moves are allowed by day, and whom you may
  wake at midnight, are proved too.

**No button erases any of your game until you've said yes.**
- Proved: "Start over" and going back from the ending cut the save short only after a yes to a
  question. Nothing else writes the save but a move.
- Only tested: that a move only adds to the save, what each question says, and where going back takes you.

Saving, the notice of a save that can't be read, and the dependability chart are only tested too.
Verdicts and repeat talks are each compared with an onlooker's record of 256 random games, and the
lines that a day makes untrue with one of 40. Sixteen random games are played through the page's
controls and compared with the rules after each move, and 22 sessions of random clicking run in
Chromium. Most of the residents' lines, and the look of the pictures, were checked only by eye.

To try the checks themselves, `slow/plant_mistakes.py` plants each mistake in slow/mistakes.txt, and
fails if one gets past both the tests and the proofs. It's too slow for the gate.

## Stories

- Anyone with you who remembers will tell their story. It takes no time, they learn nothing, and
  nobody overhears. It has each hour that they've witnessed, from 6 am on the Tuesday that they kept,
  and nothing that they were only told.
- Someone who prefers the loop stops at the end of their first perfect day, and says "The rest is my
  own business." Anyone else who has had their perfect day today, and isn't ready, warns you.
- A story stays as it was told until you ask again, even if more happens in the same hour. So a day
  that wasn't over when they told it has no verdict until then.
- A finished day has a verdict if its last promise was a job or a delivery. It's the first of these
  that fits what they saw that day: "Kept.", "Refused by Bram.", "Never found Felix.", "Last saw the
  lamp oil with Tobias, at the inn at 8 pm." (or "with you,", or "lying on the quay at 10 am." with no
  comma) and "Never saw the bell clapper." All but "Kept." list the hours after that promise that went
  on their wish.
- Only the last promise is judged, even if it repeats an earlier one, and only their own handing over
  keeps it. So a delivery that was made before you asked again doesn't count.
- For the rest of the hour, their card has the verdict on the last finished day that they told, and
  offers to open that day in the Journal, with a verdict or without. Their remark goes once they're
  ready. The Journal goes back to your own today each morning, and when you turn to another leaf.
- The people and things that they saw become news that you've been told, as from comparing notes.

## Talking again

- When you talk with someone again, they open with one line, above their usual words. It stays on
  their card for as long as those do. It isn't in the Journal or in a story, and teaches nobody anything.
- A sleeper compares their places for the hours ahead with those that they last told you. They say "As
  I told you, nothing's changed.", or name the earliest that differs: "Change of plan. I'll be at the
  boatyard at 2 pm." At 10 pm they have no such line.
- Someone who remembers, or prefers the loop, says "We last talked at 8 pm on Tuesday no. 1.", or "We
  last talked at 6 am." if that was today. Comparing notes is a talk. Stories, favors and gifts aren't.
- Only a talk that they remember counts, since sleepers reset at midnight. So each day's first talk
  with a sleeper has no line, and someone you wake knows of no talk before the Tuesday that they kept.

## Lines that a day makes untrue

- From the hour when Bram is handed the tin or takes it, nothing that day says that he's losing the
  yard. That goes for a wakened Bram on his old routine too.
- Ines "still hasn't found Mara" only if they haven't been in one place since her search began, this
  hour included. Tobias isn't "expecting his oil" if he got it at an earlier hour.
- Only the words change, on the card, in the Journal, in stories and in the timetable's tips. What was
  seen at an earlier hour stays as it was. A helper's notes don't pass on gifts, so a tip that comes
  from them has the old words for the very hour when Bram got the tin.

## Its other rules, where the brief was silent

- Someone you wake keeps the Tuesday that's just ending, so what you show them that day matters.
- Being told something makes a memory too. Comparing notes passes on who and what was where, in both
  directions, and can lead a helper to their wish or a holdout to what you need.
- News of a person counts by when it arose, and not by when it was heard, for you and for helpers. A
  later day beats an earlier one. Within a day, a sighting beats a plan, and the last plan that a
  sleeper told you beats their others, even if they'd told it before and dropped it in between. A
  change of plan that nobody has told you of doesn't show. A helper drops news of someone once
  they've been at that place at that hour, and found them absent. That includes a plan that they saw
  fail on its own day.
- If you've stood at a cell's place at its hour since its news arose, and the person wasn't there, the
  cell shows only that place, crossed out, and the map has no face for it. Its tip gives your latest
  such look. Only your own looks count. Older news never takes its place, whenever you hear it, and
  news that's newer than the cell's fills it as usual. Midnight's "whereabouts known" still counts it.
- Until they're ready for Wednesday, a helper puts a clear chance at their wish before a promise, and
  tries to pocket one new thing a day to see what happens. A promise lasts until midnight. A delivery
  is over once it's taken or refused, unless you ask again and the helper has the thing.
- What the wakened have seen lying today beats whatever they remember of other days, whether they want
  it for a favor, a wish, mischief or a hoard. Only their own eyes count, both for seeing it there and
  for seeing it taken or gone. They still do one thing an hour, so they come back for it.
- Someone prefers the loop from the morning after their perfect day, until they're ready. Meanwhile
  they refuse favors, and hoard the oil, the clapper and the crank if they know where to get them.
- Being stood up again by the same person, on the detour that this caused, doesn't start it again.
  So Ines tries the inn once, then the chapel, and goes back to her routine. If it happens on another
  errand, as when you hand her the posy and she goes back to the bakery, the detour does start afresh.
- A sleeper accepts any thing that they themselves have found missing that day, this hour included.
  From the next hour they go on as if they'd never missed it, and if the hour for handing it on has
  passed, they keep it. Until they've missed it, they answer as usual. So a helper who gets their
  offer in just before the sleeper looks, in the same hour, can still be refused.
- Readiness is a memory. So the wakened keep it, and a sleeper has it only on the day it happens.
- The ending leaves Bram's tin behind its brick only if nobody uncovered it on the last Tuesday.
- At breakfast, one sentence names all the empty chairs. The scene says when it has more people below.
- The badges show who's ready or prefers the loop even if you weren't there, since they're your score.
  They show as ready just those whom the ending would count, on a card, in People and at midnight. A
  sleeper's says "Sleeper, ready today".
- Nothing is left to chance, so a save is just the list of your moves. An old save replays under
  today's rules, and skips any move that's no longer allowed. So a change of rules can alter what
  people remember, or undo a win. A very long game is also slow to load: 50 Tuesdays take about a
  second, and 150 take over ten.
- Going back from the ending asks first, and says what will be lost. It goes to the last morning that
  dawned in the replay.
- If the save can't be read, a new game starts, and the page says so until your first move. The old
  text is kept in the browser's storage, but the page can't bring it back.
- All tabs play one game. A tab that has missed another's moves catches up at your next move, and
  doesn't make that move. A yes to going back does nothing if another tab has changed the game since
  the question.

## Limits

- A later detour can cost a sleeper their wish. If Felix has his fiddle, and then finds Tobias out, he
  sweeps the post office at 8 pm and misses his concert.
- A double click on the map is two moves, so it costs four hours.
- A story teaches only things that its teller saw. "Pip finds no loaf here." doesn't put the loaf in
  your notebook.
- The ending is cut off on a screen 320 px wide. It fits one of 340 px.

## The code

Everything is in site/src.

| | |
|-|-|
| rules/ | The game, with no page in it. Start at town.stet. routines.stet and detours.stet script the sleepers, wording.stet has their lines that a day can make untrue, recall.stet and planner.stet think for the wakened, and heart.stet has their wishes. story.stet and verdict.stet are what they tell you, and greeting.stet is how anyone opens a repeat talk. facts.stet, witnesses.stet, untouched.stet, honesty.stet and two_talks.stet say what the claims mean, and the game never runs them. |
| words/ | What's said and narrated |
| art/ | The town and its people, in SVG |
| views/ | The map, the scene, the notebook, midnight and Wednesday |
| session.stet | The game in progress, and its save |

It uses Stet's look, icons, dialog, tabs, menus, tooltips and extra/data_table. It leaves
extra/zoomable, since the whole map fits a phone and every tap on it is a move. It leaves toasts,
since news stays beside the person it's about and in the journal, and shortcuts, since each move is
a button that Tab reaches and a stray key would cost two hours. The favor form and the Journal have
plain selects in place of a combobox, as they offer 14 choices at most.
