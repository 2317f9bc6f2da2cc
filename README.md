# Who Else Remembers

A time loop game in a web page. Port Tarry keeps having the same Tuesday, and it ends only when
three people who remember light the lamp, ring the bell and open the tide gate on one midnight.
Each night you may wake one of its seven residents. You gain a helper, and lose someone whose
movements you could predict. The ending tells who was ready for Wednesday.

Choose a place on the map, and two hours pass. Talk to whoever is there, pick things up, give them
away, and ask favors of those who remember. If a favor fails, hear their story to find out why. Your
notebook, under the map, fills in as you go. You can be out in three Tuesdays, but getting all seven
ready takes longer. The game is saved in the browser after each move.

It's written in Stet, whose pages are experimental. It needs Node 22.15 or later to build, and has
only been tried in Chromium.

    stet run --watch                  # serves it at http://127.0.0.1:8080
    stet prove --thorough
    stet test --thorough --scripts    # a few of the page tests need Chromium
    stet release                      # writes the site to site/dist

## The rules it keeps

The proofs are about the game in site/src/rules, for every move in every state. Except for erasing,
they stop at the page: that it shows the game, and makes the move that you clicked, is only tested.
They take the routines, detours, wishes and dawn spots as they're written, and don't rule out a panic.

**Things and sleepers reset exactly at midnight.**
Proved: every day, the first included, opens with each thing in its dawn spot and each sleeper at the
first step of their routine, remembering only what's in front of them. No other move turns the day,
hides a thing again or takes away a memory.

**A task does what it should to things, and is reported truly.**
Proved: every hour after 6 am, each resident does the task that they came for. A task reports all
that comes of it and nothing else, and each thing ends up where the last report says, or stays put.
No task loses a thing or moves it across town, and nothing leaves a hand unless it's set out, given
or swapped. The order of the tasks within an hour is only tested. So is which gifts people accept,
except that nobody turns down the one that they need, and a sleeper never refuses a thing that
they've found missing that day.

**The wakened keep everything that they witnessed.**
Proved: everyone remembers each person and thing in front of them, all that comes of a task done
where they are, and each promise made there. No thing moves before midnight without everyone at that
place remembering it. No move removes or alters a memory of someone who's awake, and nobody goes back
to sleep. Only the person you choose wakes, and only at midnight.

**People know only what they've seen or been told.**
Proved: each new memory is either of the here and now, and fits what's really there, or was told in
a talk or a story, by someone who's with you. Nothing is seen to happen but what comes of a task or
a talk, and a promise that you asked for. When you compare notes, each of you hears all that the
other knew of who and what was where, and is told nothing else. Nobody else overhears it. A sleeper
tells you only their own plans, and is told nothing. Someone who prefers the loop won't compare
notes.

**A story holds only what its teller witnessed, and you can read no more of it than they've told you.**
Proved: when you ask, the story becomes just what they've witnessed, in order, less any day after a
perfect one if they prefer the loop. No other move changes it. You learn of each person and thing in
it, as told, and of nothing else. That the Journal shows that story and no more, that asking again
only adds to it, and when they warn you, are only tested.

**A verdict says "Kept." just when the promise was kept.**
Proved: at midnight, a helper whose last promise was a job has earned "Kept." just when they're the
one doing it. For a delivery, it's just when they saw themselves hand the thing over after that
promise. Any other day has no verdict. What someone witnessed on a finished day never changes, and
a story's verdict goes by all of it. Which of the other verdicts they give, and the hours spent on a
wish, are only tested, against an onlooker's account of 256 random games. So is that today has none.

**Hearing a story changes nobody's plans.**
Proved: it leaves the clock, every thing, everyone's step and every resident's mind as they were, and
a resident's next step depends on nothing else. It can reach them later, when you compare notes.

**A wakened person plans only from their own memories.**
Proved: each step, the one at 6 am included, is a function of the resident's own mind and the time. A
mind is a list of memories, along with who that person is and how their own old day went. The planner
never calls on the town's routines or detours, where things start the day, or anyone else's wish. A
step that's said to rest on a memory has one, of what they came for, at that place on that day. A
guess goes where they reckon that they've searched or seen least. After 6 am, any other step is to
their own old routine, a job's place, or their own wish at its place and hour. That reckoning, and
that the plans are sensible, are only tested. So is that a helper follows a lead when they have one,
drops news of a person that they've seen to be wrong, and tries a delivery until it's answered.

**A sleeper departs from routine only when something different reaches them.**
Proved: a sleeper is on their routine, unless at an earlier hour that day they themselves were given
something, found something missing or were stood up, in a way that doesn't happen on an untouched
Tuesday. The build plays that Tuesday to find out what does. Which detour they take, and for how
long, is only tested. So is that they do what each step of it is for: every step that has a task is
played in a real game.

**It takes several people to end it.**
Proved: Wednesday comes at midnight just when each job has someone at its place with its thing, who
remembers, doesn't prefer the loop, and came to do it. Those are three different people, and a
resident only comes having promised that day. A helper who has promised a job is at its place at 10 pm,
though it's only tested that the last of several promises is the one that counts. Until Wednesday you
can always move the clock on. That a game can get there at all is tested: in three days, and with
everyone ready after waking the whole town in each of 150 shuffled orders.

**The ending says who was ready.**
Proved: each resident is ready just when they remember what they need. For Mara and Ines that's Ines
giving Mara the posy, for Tobias, Pip and Bram it's being given the letter, the cake or the tin, for
Felix it's playing with you there, and for Agnes it's three good afternoons. Someone who remembers
stays ready. They prefer the loop just when they've slept on a perfect day and aren't ready, and then
you can ask nothing of them. Each resident's fate, and the count of those who were ready, follow from
that. That a wish comes true only at its place and hour, and so once a day at most, is only tested.

**Right after you talk with a sleeper, your timetable shows where they'll really be, unless something
else reaches them.**
Proved: for each later hour that day, the timetable has the place that the sleeper is then set to go
to, whatever you'd heard before. That they do go there, with the town carrying on around them, is
tested in random games.

**"Change of plan." names a place and hour that your timetable then shows, and a sleeper never says
that nothing's changed when a place still ahead has.**
Proved: of two talks in a row with a sleeper on one day, the second opens with "nothing's changed" just
when there are hours ahead, and it leaves your timetable with the same places for them as the first did.
If one differs, it names the earliest such hour, and the place that your timetable now has. At 10 pm
there's no line. That a first talk has none, the time in "We last talked", and how long the line stays
on the card are only tested, the first two against a record of every talk in 256 random games.

**A place is never crossed out in favor of older news.**
Proved: the timetable shows the newest news that you have of a person at an hour, and crosses out the
newest that differs. A helper who goes by news of someone has none that's newer for that hour. That
asking again changes nothing is only tested.

**The map never expects someone where you've seen that they weren't, unless you have newer news.**
Proved: if the map has someone's face at a place, then each time that you've been there at that hour,
you know of their being there then, or have news that puts them there on a later day. A cell is only
marked as empty by your own last look, with no fresher news of that person. That the map has a face
for every other cell is only tested.

**No button erases any of your game until you've said yes.**
Proved: the code that cuts a game short, for "Start over" or for going back from the ending, only runs
after a yes to a question. Nothing else writes the save but a move. That a move only adds to it, and
what each question says, are only tested.

It's also proved just when each move is allowed, and that a refused one changes nothing. Saving, the
notice of a save that can't be read, where going back from the ending takes you, the dependability
chart, and everything that's drawn or said are only tested. Sixteen random games are played through
the page's controls and compared with the rules after each move, and 22 sessions of random clicking
run in Chromium. Most of the residents' lines, and the look of the pictures, were checked only by eye.

To try the checks themselves, `slow/plant_mistakes.py` plants each mistake in slow/mistakes.txt, and
fails if one gets past both the tests and the proofs. It's too slow for the gate.

## Stories

- Anyone with you who remembers will tell their story. It takes no time, they learn nothing, and
  nobody overhears. It has each hour that they've witnessed, from 6 am on the Tuesday that they kept,
  and nothing that they were only told.
- Someone who prefers the loop stops at the end of their first perfect day, and says "The rest is my
  own business." Anyone else who has had their perfect day today, and isn't ready, warns you.
- A story stays as it was told until you ask again, even if more happens in the same hour. So a day
  that wasn't over when they told it has no verdict until then.
- A finished day has a verdict if its last promise was a job or a delivery. It's the first of these
  that fits what they saw that day: "Kept.", "Refused by Bram.", "Never found Felix.", "Last saw the
  lamp oil with Tobias, at the inn at 8 pm." (or "with you,", or "lying on the quay at 10 am." with no
  comma) and "Never saw the bell clapper." All but "Kept." list the hours after that promise that went
  on their wish.
- Only the last promise is judged, even if it repeats an earlier one, and only their own handing over
  keeps it. So a delivery that was made before you asked again doesn't count.
- For the rest of the hour, their card has the verdict on the last finished day that they told, and
  offers to open that day in the Journal, with a verdict or without. Their remark goes once they're
  ready. The Journal goes back to your own today each morning, and when you turn to another leaf.
- The people and things in a story become news that you've been told, as from comparing notes.

## Talking again

- When you talk with someone again, they open with one line, above their usual words. It stays on
  their card for as long as those do. It isn't in the Journal or in a story, and teaches nobody anything.
- A sleeper compares their places for the hours ahead with those that they last told you. They say "As
  I told you, nothing's changed.", or name the earliest that differs: "Change of plan. I'll be at the
  boatyard at 2 pm." At 10 pm they have no such line.
- Someone who remembers, or prefers the loop, says "We last talked at 8 pm on Tuesday no. 1.", or "We
  last talked at 6 am." if that was today. Comparing notes is a talk. Stories, favors and gifts aren't.
- Only a talk that they remember counts, since sleepers reset at midnight. So each day's first talk
  with a sleeper has no line, and someone you wake knows of no talk before the Tuesday that they kept.

## Its other rules, where the brief was silent

- Someone you wake keeps the Tuesday that's just ending, so what you show them that day matters.
- Being told something makes a memory too. Comparing notes passes on who and what was where, in both
  directions, and can lead a helper to their wish or a holdout to what you need.
- News of a person counts by when it arose, and not by when it was heard, for you and for helpers. A
  later day beats an earlier one. Within a day, a sighting beats a plan, and the last plan that a
  sleeper told you beats their others, even if they'd told it before and dropped it in between. A
  change of plan that nobody has told you of doesn't show. A helper drops news of someone once
  they've been at that place at that hour, and found them absent. That includes a plan that they saw
  fail on its own day.
- If you've stood at a cell's place at its hour since its news arose, and the person wasn't there, the
  cell shows only that place, crossed out, and the map has no face for it. Its tip gives your latest
  such look. Only your own looks count. Older news never takes its place, whenever you hear it, and
  news that's newer than the cell's fills it as usual. Midnight's "whereabouts known" still counts it.
- Until they're ready for Wednesday, a helper puts a clear chance at their wish before a promise, and
  tries to pocket one new thing a day to see what happens. A promise lasts until midnight. A delivery
  is over once it's taken or refused, unless you ask again and the helper has the thing.
- Someone prefers the loop from the morning after their perfect day, until they're ready. Meanwhile
  they refuse favors, and hoard the oil, the clapper and the crank if they know where to get them.
- Being stood up again by the same person, on the detour that this caused, doesn't start it again.
  So Ines tries the inn once, then the chapel, and goes back to her routine. If it happens on another
  errand, as when you hand her the posy and she goes back to the bakery, the detour does start afresh.
- A sleeper accepts any thing that they themselves have found missing that day, this hour included.
  From the next hour they go on as if they'd never missed it, and if the hour for handing it on has
  passed, they keep it. Until they've missed it, they answer as usual. So a helper who gets their
  offer in just before the sleeper looks, in the same hour, can still be refused.
- Readiness is a memory. So the wakened keep it, and a sleeper has it only on the day it happens.
- At breakfast, one sentence names all the empty chairs. The scene says when it has more people below.
- The badges show who's ready or prefers the loop even if you weren't there, since they're your score.
- Nothing is left to chance, so a save is just the list of your moves. An old save replays under
  today's rules, and skips any move that's no longer allowed. So a change of rules can alter what
  people remember, or undo a win. A very long game is also slow to load: 50 Tuesdays take about a
  second, and 150 take over ten.
- Going back from the ending asks first, and says what will be lost. It goes to the last morning that
  dawned in the replay.
- If the save can't be read, a new game starts, and the page says so until your first move. The old
  text is kept in the browser's storage, but the page can't bring it back.
- All tabs play one game. A tab that has missed another's moves catches up at your next move, and
  doesn't make that move. A yes to going back does nothing if another tab has changed the game since
  the question.

## The code

Everything is in site/src.

| | |
|-|-|
| rules/ | The game, with no page in it. Start at town.stet. routines.stet and detours.stet script the sleepers, recall.stet and planner.stet think for the wakened, and heart.stet has their wishes. story.stet and verdict.stet are what they tell you, and greeting.stet is how anyone opens a repeat talk. facts.stet, witnesses.stet, untouched.stet, honesty.stet and two_talks.stet say what the claims mean, and the game never runs them. |
| words/ | What's said and narrated |
| art/ | The town and its people, in SVG |
| views/ | The map, the scene, the notebook, midnight and Wednesday |
| session.stet | The game in progress, and its save |

It uses Stet's look, icons, dialog, tabs, menus, tooltips and extra/data_table. It leaves
extra/zoomable, since the whole map fits a phone and every tap on it is a move. It leaves toasts,
since news stays beside the person it's about and in the journal, and shortcuts, since each move is
a button that Tab reaches and a stray key would cost two hours. The favor form and the Journal have
plain selects in place of a combobox, as they offer 14 choices at most.
