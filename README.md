# Who Else Remembers

This is a time loop game in a web page, for people who like to learn a day by heart and then meddle
with it. Port Tarry keeps having the same Tuesday. It ends only when three people who remember light
the lamp, ring the bell and open the tide gate on one midnight. Each night you may wake one of its
seven residents. You gain a helper, and lose someone whose movements you could predict. The ending
tells who was ready for Wednesday.

## Run it

The game is written in Stet, and needs Node 22.15 or later to build.

    stet run --watch                  # serves it at http://127.0.0.1:8080
    stet prove --thorough
    stet test --thorough --scripts    # a few of the page tests need Chromium
    stet release                      # writes the site to site/dist

## Play it

Choose a place on the map, and two hours pass. Talk to whoever is there, pick things up, give them
away, and ask favors of those who remember. If a favor fails, hear their story to find out why. Your
notebook, under the map, fills in as you go.

These clicks win a new game in three Tuesdays:

1. Click **Inn** eight times, and then **Wait for midnight**. Choose Ines, and click **Wake Ines**.
2. Spend the second Tuesday in the same way, and wake Pip.
3. On Ines's card, click **Ask a favor…** and **Light the lamp at midnight**. On Pip's, click **Ask a
   favor…** and **Open the tide gate at midnight**.
4. Click **Bakery**, **Take the loaf** and **Boatyard**. On Bram's card, click **Give…** and **loaf**.
   He gives you the bell clapper for it.
5. Click **Inn** five times, then **Chapel**, and then **Ring the bell at midnight**.

Wednesday comes, and the page says "2 of 7 were ready for it." Getting all seven ready takes longer.

## The rules, and what is proved

A *sleeper* forgets each Tuesday, and the *wakened* remember. Some of the wakened come to *prefer the
loop*, and the rest are your *helpers*. A *perfect day* is one on which someone enjoys their private
wish. The lamp, the bell and the gate are the three *jobs*. A *task* is what a resident comes to do
in an hour, such as fetch the oil, and a *detour* is what a sleeper does in place of their routine.

Each rule below is either proved or only tested. A proof covers every move of every game, but takes
the routines, detours, wishes and things' starting places as they're written, and doesn't rule out a
panic. The proofs are about the rules in site/src/rules, apart from the one on erasing a save. So it's
only tested that the page shows the game, says the right words and makes the move that you clicked.

### Midnight and memory

These rules are proved:

- Every day opens with each thing in its starting place, and each sleeper at the start of their
  routine, remembering only what's in front of them. Only midnight turns the day, hides a thing again
  or takes away a memory.
- Only the person you choose wakes, and only at midnight. They keep the Tuesday that's just ending.
  The wakened never have a memory removed or altered, and never go back to sleep.
- Everyone remembers the people and things in front of them, and each task done, promise made and
  thing moved there. Any other memory was told to them in a talk or a story.
- When you compare notes with a helper, each of you hears all that the other knew of who and what was
  where, and nothing else. Nobody overhears it. A sleeper tells you only their own plans, and is told
  nothing.

### Moves, tasks and things

These rules are proved:

- You can deal only with someone who's with you, and take only what lies where you are, or is hidden
  there if you know of its being found. You can ask a favor until 8 pm. Until Wednesday you can
  always move the clock on, and at midnight you can wake any sleeper. A move that isn't allowed
  changes nothing.
- Every hour after 6 am, each resident does the one task that they came for. It's reported just as it
  happened, and each thing ends up where the last report says, or stays put. No task loses a thing or
  moves it across town, and nothing leaves a hand unless it's set out, given or swapped.
- Nobody turns down the thing that they need. No sleeper refuses a thing that they themselves have
  found missing that day, this hour included.

It's only tested who goes first within an hour, and which other gifts people accept.

### Sleepers

It's proved that a sleeper is on their routine, unless earlier that day they themselves were given
something, found something missing or were stood up, in a way that doesn't happen on a Tuesday left
alone. That covers where they are and what they do there, and not the words that are said of it.

These rules are only tested:

- A sleeper takes the detour that's written for what happened, does each of its tasks, and then goes
  back to their routine.
- Being stood up again by the same person, on the detour that this caused, doesn't start it again. So
  Ines tries the inn once, and then the chapel. If it happens on another errand, as when you hand her
  the posy and she goes back to the bakery, the detour starts afresh.
- From the hour after a sleeper is handed what they missed, they go on as if they'd never missed it.
  If the hour for handing it on has passed, they keep it.

### The wakened

These rules are proved:

- Where they go, and what for, depends only on the time, who they are, their memories, and their own
  wish and old routine. If they say that they're going by a memory, they have one of that person or
  thing, at that place on that day. A guess goes where they reckon that they've searched or seen
  least. After 6 am, they otherwise go only to their old routine, a job or their own wish.
- When they recall where someone will be, they get their newest news of that hour.
- A helper who has promised a job is at its place at 10 pm, though perhaps without its thing.
- Any other errand for a thing goes to where they saw it lying today, if they've neither seen it since
  nor been back there. Only their own eyes count for this. It beats what they remember of other days,
  whether they want it for a favor, a wish, mischief or a hoard.
- Someone who prefers the loop won't compare notes, and you can't ask them for a favor or a thing.

These rules are only tested:

- They reckon rightly, act on the news that they recall, and can say where a thing is lying. They
  drop news of someone once they've been at that place at that hour and found them absent, even if
  it's a plan that they saw fail on its own day.
- A helper goes by their last promise, which lasts until midnight. They try a delivery until it's
  taken or refused, and try again only if you ask again and they have the thing.
- Until they're ready, a helper puts a clear chance at their wish before a promise, and tries to
  pocket one new thing a day to see what happens.
- Someone who prefers the loop hoards the oil, the clapper and the crank if they know where to get
  them. What you've told people counts, so your notes can lead them to a hoard or to their wish.

### The timetable and the map

News of a person counts by when it arose, and not by when it was heard, for you and for helpers. A
later day beats an earlier one. Within a day, a sighting beats a plan, and the last plan that a
sleeper told you beats their others, even if they'd told it before and dropped it in between.

These rules are proved:

- A cell of the timetable shows your newest news of a person at an hour, and crosses out the newest
  that differs.
- Right after you talk with a sleeper, their row has the place where they now mean to be at each later
  hour, whatever you'd heard before.
- A cell says "Not there" only by your own last look at its place and hour, and never when you have
  newer news. If you've looked and they weren't there, the map has their face there only on news from
  a later day.

These rules are only tested:

- A sleeper goes where they told you, until something else reaches them. A change of plan doesn't show
  until you hear of it or see it, and asking again when there's none leaves their row as it was.
- If you've found a cell's place empty since its news arose, the cell shows only that place, crossed
  out, and its tip gives your latest such look. Only newer news fills it again. It counts among
  midnight's "whereabouts known".
- The map has a face for everyone else whom the timetable expects.

### Talking again

When you talk with someone again, they open with one line, above their usual words.

It's proved that a sleeper says "As I told you, nothing's changed." just when your timetable has the
same places for their hours ahead as it had after your last talk. Otherwise they name the earliest
hour that differs, and its new place: "Change of plan. I'll be at the boatyard at 2 pm." At 10 pm they
have no such line.

These rules are only tested:

- The wakened say "We last talked at 8 pm on Tuesday no. 1.", or "We last talked at 6 am." if that was
  today. Comparing notes is a talk, but stories, favors and gifts aren't.
- Only a talk that they remember counts. So each day's first talk with a sleeper has no line, and
  someone you wake knows of no talk before the Tuesday that they kept.
- The line stays on their card for as long as their usual words do. It isn't in the Journal or in a
  story, and teaches nobody anything.

### Stories and verdicts

These rules are proved:

- Anyone with you who remembers will tell their story. It's all that they've witnessed, in order, and
  nothing that they were only told. Someone who prefers the loop stops at the end of their first
  perfect day.
- A story stays as it was told until you ask again, even if more happens in the same hour.
- You learn of each person and thing that they saw, as news that you've been told, and of nothing
  else. Hearing it takes no time, and leaves every thing and resident as they were, so a helper only
  learns of it when you compare notes.
- A finished day has a verdict just when its last promise was a job or a delivery, and the verdict
  never changes. Only that promise is judged, even if it repeats an earlier one. A job is "Kept." just
  when they're the one doing it at midnight, and a delivery just when they themselves handed the thing
  over after promising.

These rules are only tested:

- The Journal shows each hour of a story, from 6 am on the Tuesday that they kept, and no more than
  they've told you. Asking again only adds to it. A day that wasn't over when they told it has no
  verdict until you ask again.
- Any other verdict is the first of these that fits what they saw that day: "Refused by Bram.", "Never
  found Felix.", "Last saw the lamp oil with Tobias, at the inn at 8 pm." (or "with you,", or "lying
  on the quay at 10 am." with no comma) and "Never saw the bell clapper." It then lists the hours after
  that promise that went on their wish.
- Someone who prefers the loop adds "The rest is my own business." Anyone else who has had their
  perfect day today warns you. Either remark goes once they're ready.
- For the rest of the hour, their card has the verdict on the last finished day that they told, and
  offers to open that day in the Journal, with a verdict or without. The Journal goes back to your own
  today each morning, and when you turn to another leaf.

### What the page says of people

These rules are only tested:

- A worry isn't mentioned once the day has ended it, on a card, in the Journal, in a story or in the
  timetable's tips. Only the words change, and only from that hour on.
- Bram isn't losing the yard from the hour when he's handed the tin or takes it, even if he's awake and
  on his old routine. Ines "still hasn't found Mara" only if they haven't been in one place since her
  search began, this hour included. Tobias isn't "expecting his oil" if he got it at an earlier hour.
- The badges are your score, so they show who's ready or prefers the loop even if you weren't there. On
  a card, in People and at midnight, they show as ready just those whom the ending would count. A
  sleeper's says "Sleeper, ready today".
- At breakfast, one sentence names all the empty chairs. The scene says when it has more people below.

### Readiness and the ending

These rules are proved:

- Wednesday comes at midnight just when three different people are at the three jobs' places, each with
  its thing. Each is either you, or a helper who promised that job that day and came to do it.
- Each resident is ready just when they remember what they need. So the wakened stay ready, and a
  sleeper is ready only on the day that it happens.
- Mara and Ines need Ines to give Mara the posy. Felix needs to play with you there, and Agnes needs
  three good afternoons. Tobias needs to have had the letter in his own hands, Pip the cake and Bram
  the tin, whether given or taken. None of those three ever holds his thing without being ready.
- The wakened prefer the loop from the morning after a perfect day, unless or until they're ready.
- Each fate in the ending, and the count of who was ready, follow from these rules.

These rules are only tested:

- A wish comes true only at its place and hour, and so once a day at most.
- The ending leaves Bram's tin behind its brick only if nobody uncovered it on the last Tuesday.
- The game can be won. Tests win it in three days, and with everyone ready after waking the town in
  each of 150 shuffled orders.

### Saving

It's proved that "Start over" and going back from the ending cut the save short only after a yes to a
question, and that nothing else writes the save but a move.

These rules are only tested:

- Nothing is left to chance, so a save is the list of your moves, kept in the browser. Each move only
  adds to it. Opening it replays them, and skips any that isn't allowed.
- Each question says what will be lost. Going back goes to the last morning that dawned in the replay.
- If the save can't be read, a new game starts, and the page says so until your first move.
- All tabs play one game. A tab that has missed another's moves catches up at your next move, and
  doesn't make that move. A yes to going back does nothing if another tab has changed the game since
  the question.

### How the rest is tested

Verdicts and repeat talks are each compared with an onlooker's record of 256 random games, and worries
with one of 40. Sixteen random games are played through the page's controls and compared with the
rules after each move, and 22 sessions of random clicking run in Chromium. The dependability chart is
only tested. Most of the residents' lines, and the look of the pictures, were checked only by eye.

To try the checks themselves, `slow/plant_mistakes.py` plants each mistake in slow/mistakes.txt, and
fails if one gets past both the tests and the proofs. It's too slow for the gate.

## Limits

- Stet's pages are experimental, and this one has only been tried in Chromium.
- The ending is cut off on a screen 320 px wide. It fits one of 340 px.
- A double click on the map is two moves, so it costs four hours.
- A later detour can cost a sleeper their wish. If Felix has his fiddle, and then finds Tobias out, he
  sweeps the post office at 8 pm and misses his concert.
- A sleeper's own detour can upset the plan that they told you. If Pip flies his kite instead of
  digging, he later misses the crank, and goes looking for it.
- A helper who offers a thing just before a sleeper finds it missing, in the same hour, can be refused.
- A story teaches only things that its teller saw. "Pip finds no loaf here." doesn't put the loaf in
  your notebook.
- Notes don't pass on gifts. So a tip that comes from a helper still has Bram's worry for the very hour
  when he got the tin.
- An old save replays under today's rules, so a change of rules can alter what people remember, or undo
  a win.
- A very long game is slow to load. Fifty Tuesdays can take a second or so, and 150 over ten seconds.
- The text of a save that can't be read is kept in the browser's storage, but the page can't bring it
  back.

## The code

Everything is in site/src. Start at rules/town.stet, where the hours pass and events reach minds.

| | |
|-|-|
| rules/ | This is the game, with no page in it. routines.stet and detours.stet script the sleepers, and worry.stet says when a worry of theirs is over. recall.stet and planner.stet think for the wakened, heart.stet has their wishes, and sight.stet finds where a thing was last seen. story.stet, verdict.stet and greeting.stet are what people tell you. |
| rules/specs/ | These files say what the longer claims mean, and hold their lemmas. The game never runs them. |
| words/ | These files turn the game into what's said and narrated. |
| art/ | These draw the town and its people, in SVG. |
| views/ | These are the map, the scene, the notebook, midnight and Wednesday. |
| helpers/ | The tests share these moves, clicks and random players. |
| session.stet | This has the game in progress, and its save. |

A spec function or an onlooker's model may look like a copy of the code that it checks. Keep the two
apart, so that one slip can't change both.

The page uses Stet's look, icons, dialog, tabs, menus, tooltips and extra/data_table. It leaves
extra/zoomable, since the whole map fits a phone and every tap on it is a move. It leaves toasts,
since news stays beside the person it's about and in the journal, and shortcuts, since each move is
a button that Tab reaches and a stray key would cost two hours. The favor form and the Journal have
plain selects in place of a combobox, as they offer 14 choices at most.
