# Who Else Remembers

A time loop game in a web page. Port Tarry keeps having the same Tuesday, and it ends only when
three people who remember light the lamp, ring the bell and open the tide gate on one midnight.
Each night you may wake one of its seven residents. You gain a helper, and lose someone whose
movements you could predict. The ending tells who was ready for Wednesday.

Choose a place on the map, and two hours pass. Talk to whoever is there, pick things up, give them
away, and ask favors of those who remember. Your notebook, under the map, fills in as you go. You
can be out in three Tuesdays, but getting all seven ready takes longer. The game is saved in the
browser after each move.

It's written in Stet, whose pages are experimental. It needs Node 22.15 or later to build, and has
only been tried in Chromium.

    stet run --watch                  # serves it at http://127.0.0.1:8080
    stet prove --thorough
    stet test --thorough --scripts    # a few of the page tests need Chromium
    stet release                      # writes the site to site/dist

## The rules it keeps

**Things and sleepers reset exactly at midnight.**
Proved: each new day opens with every thing in its dawn spot, and every sleeper at the first step of
their routine. A sleeper never has a memory of another day.

**The wakened keep everything that they witnessed.**
Proved: no move removes or alters a memory of someone who's awake, and nobody goes back to sleep.
Only the person you choose wakes, and only at midnight. When events are witnessed at a place,
everyone there remembers them and nobody else does. That the right events are reported for what
happened is only tested.

**A wakened person plans only from their own memories.**
Proved: each step after 6 am is a function of the resident's own mind and the time. A mind is a list of
memories, along with who that person is and how their own old day went. The planner never consults
the town's routines or where things start the day, and a step that's said to rest on a memory has
one, of that place on that day. That the plans are sensible is only tested.

**A sleeper departs from routine only when something different reaches them.**
Proved: a sleeper is always on their routine, unless at an earlier hour that day they were given
something, found something missing or were stood up. Tested: none of those surprises happens on an
untouched Tuesday, and in random games every departure follows an event that an untouched Tuesday
lacks.

**It takes several people to end it.**
Proved: Wednesday comes only if three different people do the three jobs, all of whom remember and
none of whom prefers the loop. That it can come at all is tested: in three days, and with everyone
ready after waking the whole town in each of 150 shuffled orders.

**Right after you talk with a sleeper, your timetable shows where they'll really be, unless something
else reaches them.**
Proved: for each later hour that day, the timetable has the place that the sleeper is then set to go
to, whatever you'd heard before. That they do go there, with the town carrying on around them, is
tested in random games.

**A place is never crossed out in favor of older news.**
Proved: the timetable shows the newest news that you have of a person at an hour, and crosses out the
newest that differs. A helper who goes by news of someone has none that's newer for that hour. That
comparing notes passes on the right news, and that asking again changes nothing, are only tested.

It's also proved that a refused move changes nothing, and that "Start over" erases a game only after
you've said yes. Who is ready, who prefers the loop, saving, and everything that's drawn or said are
only tested. The wording of the residents' lines and the look of the pictures were checked by eye.

## Where the brief was silent

- Someone you wake keeps the Tuesday that's just ending, so what you show them that day matters.
- Being told something makes a memory too. Comparing notes passes on who and what was where, in both
  directions, and can lead a helper to their wish or a holdout to what you need.
- News of a person counts by when it arose, and not by when it was heard, for you and for helpers. A
  later day beats an earlier one. Within a day, a sighting beats a plan, and the last plan that a
  sleeper told you beats their others, even if they'd told it before and dropped it in between. A
  change of plan that nobody has told you of doesn't show.
- Until they're ready for Wednesday, a helper puts a clear chance at their wish before a promise, and
  pockets one new thing a day to see what happens. A promise lasts until midnight.
- Someone prefers the loop from the morning after their perfect day, until they're ready. Meanwhile
  they refuse favors, and hoard the oil, the clapper and the crank if they know where to get them.
- Readiness is a memory. So the wakened keep it, and a sleeper has it only on the day it happens.
- Nothing is left to chance, so a save is just the list of your moves. If the rules change, an old
  save replays under the new ones, and skips any move that's no longer allowed.

## The code

Everything is in site/src.

| | |
|-|-|
| rules/ | The game, with no page in it. Start at town.stet. routines.stet and detours.stet script the sleepers, recall.stet and planner.stet think for the wakened, and heart.stet has their wishes. |
| words/ | What's said and narrated |
| art/ | The town and its people, in SVG |
| views/ | The map, the scene, the notebook, midnight and Wednesday |
| session.stet | The game in progress, and its save |

It uses Stet's look, icons, dialog, tabs, menus, tooltips and extra/data_table. It leaves
extra/zoomable, since the whole map fits a phone and every tap on it is a move. It leaves toasts,
since news stays beside the person it's about and in the journal, and shortcuts, since each move is
a button that Tab reaches and a stray key would cost two hours. The favor form has plain selects in
place of a combobox, as it offers 14 choices at most.
