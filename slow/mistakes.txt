# Mistakes for plant_mistakes.py. Each has a file of site/src and what goes wrong, then the text
# that's taken out (-) and the text that replaces it (+).

# What tasks do to things, and what's reported

rules/stage.stet: Bram's half of the swap isn't reported
-     events.push(:gave(to, reward, to: who))
+     events.reverse()

rules/stage.stet: Bram swaps the clapper for a kite too
- is some((reward, price)) and price == thing {
+ is some((reward, price)) and (price == thing or thing == :kite) {

rules/stage.stet: a thing is set out by someone who hasn't got it
-   if @spot(thing) != from { return [] }
+   if @spot(thing) != from and @spot(thing) != :held(:you) { return [] }

rules/stage.stet: someone enjoys a thing that they haven't got
- if @holds(who, thing) { [:enjoyed(who, thing)] } else { [] }
+ [:enjoyed(who, thing)]

rules/stage.stet: a thing is picked up from another place
-   if @spot(thing) != :lying(@place(who)) { return [:missed(who, thing)] }
+   if @spot(thing) != :lying(@place(who)) and (thing != :cake or @spot(thing) is not :lying(_)) {
+     return [:missed(who, thing)]
+   }

rules/stage.stet: finding a hiding place empty isn't reported
-   if @spot(thing) != :hidden(@place(who)) { return [:missed(who, thing)] }
+   if @spot(thing) != :hidden(@place(who)) { return [] }

rules/stage.stet: nobody sees a cake that's lying there
- @things(:lying(place)).map(thing => Event.lay(thing))
+ @things(:lying(place)).filter(it => it != :cake).map(thing => Event.lay(thing))

rules/stage.stet: nobody sees what you carry
- @things(:held(person)).map(
+ @things(:held(person)).filter(_ => person != :you).map(

rules/town.stet: what you do goes unwitnessed if it's two events
-   @witness(@stage.place(who), events)
+   if events.size == 1 or who != :you { @witness(@stage.place(who), events) }

rules/town.stet: nothing is witnessed of what's done at 10 pm
-   @witness(@stage.place(who), events)
+   if @hour < last_hour or who == :you { @witness(@stage.place(who), events) }

rules/town.stet: nobody does their task at 10 pm
-   @do_tasks()
+   if @hour < last_hour { @do_tasks() }

rules/step.stet: sleepers pick things up before the wakened fetch them
-   :fetch(_)                            => 1
+   :fetch(_)                            => 3

rules/town.stet: you remember a sight that wasn't there
-   @do_tasks()
+   @do_tasks()
+   if @day > 60 { @minds[0].remember([Memory { day: @day, hour: @hour, place, event: :lay(:tin) }]) }

# Comparing notes

rules/town.stet: comparing notes reaches a helper who isn't there
-     @tell(person, @mind(:you).notes())
+     @tell(person, @mind(:you).notes())
+     if @is_awake(:tobias) { @tell(:tobias, @mind(:you).notes().filter(it => it.event is :lay(_))) }

rules/town.stet: a helper learns what neither of you knew
-     @tell(person, @mind(:you).notes())
+     @tell(person, @mind(:you).notes())
+     @tell(person, @mind(:bram).notes().filter(it => it.event is :lay(:kite)))

rules/town.stet: someone who prefers the loop hears your notes
-   stance = @stance(person)
+   stance = @stance(person)
+   if stance == :prefers_the_loop { @tell(person, @mind(:you).notes().filter(it => it.event is :lay(_))) }

rules/memory.stet: what someone carried isn't passed on
-     | :carried(..)
-     | :set_out(..)
-     | :uncovered(..)
-     | :offered(..)
- }
+     | :set_out(..)
+     | :uncovered(..)
+     | :offered(..)
+ }

rules/memory.stet: promises are passed on with the notes
-     | :offered(..)
- }
+     | :offered(..)
+     | :promised(..)
+ }

rules/town.stet: a promise is heard at the inn, wherever it's made
-   @witness(@here(), [:promised(person, favor)])
+   @witness(@here(), [:promised(person, favor)])
+   if @here() != :inn { @witness(:inn, [:promised(person, favor)]) }

# Planning from memory

rules/town.stet: after a week, the 6 am step of the wakened ignores last night
-   @stage = Stage(choose_steps(@minds, @day, @hour, :inn))
+   @stage = Stage(choose_steps(@minds, if @day > 6 { @day - 2 } else { @day }, @hour, :inn))

rules/town.stet: the first Tuesday's sights are seen twice
-   town.look_around()
+   town.look_around()
+   town.look_around()

rules/town.stet: the wakened lose count of the days after thirty
-     planner.next_step(Recall { mind, day, hour })
+     planner.next_step(Recall { mind, day: min(day, 30), hour })

rules/planner.stet: mischief takes what the three jobs need
-     if Station.all.any(station => station.thing == thing) { continue }
+     if thing == :oil { continue }

rules/planner.stet: a keeper gives up the search at 8 pm to go to their station
-   if recall.hour < last_hour { return none }
+   if recall.hour < last_hour - 1 { return none }

rules/recall.stet: the first promise of the day stands, and not the last
- reverse @mind.memories {
-     if memory.day == @day and memory.event is :promised
+ @mind.memories {
+     if memory.day == @day and memory.event is :promised

# Sleepers

rules/detours.stet: seeing someone else stood up is a surprise
-     :stood_up(who, by) if who == person => :stood_up_by(by)
+     :stood_up(who, by) if who == person or person == :agnes => :stood_up_by(by)

rules/detours.stet: seeing someone else given flowers is a surprise
-     :gave(_, thing, to) if to == person => :given(thing)
+     :gave(_, thing, to) if to == person or thing == :flowers => :given(thing)

rules/detours.stet: seeing you carry the letter is as good as being given it
-     :missed(who, thing) if who == person => :missing(thing)
+     :missed(who, thing) if who == person => :missing(thing)
+     :carried(:you, :letter) => :given(:letter)

rules/sleeper.stet: the earliest incident wins
-   for memory in reverse incidents {
+   for memory in incidents {

rules/sleeper.stet: a kite makes up for any missing thing
- incident_in(later.event, person) == :given(thing))
+ incident_in(later.event, person) is some(:given(it)) and (it == thing or it == :kite))

# Readiness, preferring the loop, and the ending

rules/heart.stet: Bram is ready for seeing someone else given his tin
-     and who == person
-     and needed_thing
+     and (who == person or person == :bram)
+     and needed_thing

rules/heart.stet: Ines is ready whoever she gives the flowers to
- mind.memories.any(memory => memory.event == :gave(:ines, :flowers, to: :mara))
+ mind.memories.any(memory => memory.event is :gave(:ines, :flowers, _))

rules/heart.stet: anyone will do as Felix's audience
-     memory.event is :present(:you, _) and memory.is_same_scene(moment)
+     memory.event is :present(:you | :tobias, _) and memory.is_same_scene(moment)

rules/memory.stet: Felix's audience can be anywhere in town
-   @day == other.day and @hour == other.hour and @place == other.place
+   @day == other.day and @hour == other.hour

rules/heart.stet: Agnes stops being ready on a fourth afternoon
- wishes_granted(mind).size >= good_days_for_agnes
+ wishes_granted(mind).size == good_days_for_agnes

rules/heart.stet: someone forgets to prefer the loop after a week
- .any(memory => memory.day < today)
+ .any(memory => today - 7 < memory.day < today)

rules/ending.stet: a sleeper's readiness is left out of the count
- residents.count(person => fate(town, person).is_ready())
+ residents.count(person => fate(town, person).is_ready() and (person != :bram or town.is_awake(person)))

rules/finale.stet: a helper who's there by chance does the job
-   means_to = person == :you or step.reason == :station(station)
+   means_to = person == :you or step.reason is :station(_) | :exploring

rules/game.stet: Wednesday doesn't come for a town that has waited too long
-       @phase = if finale.ends_the_loop(@town) { :wednesday } else { :midnight }
+       @phase = if finale.ends_the_loop(@town) and @town.day < 30 { :wednesday } else { :midnight }

# Moves

rules/game.stet: you can talk with someone who isn't there
-     :talk(person) => @town.is_with_you(person)
+     :talk(person) => @town.is_with_you(person) or (person == :bram and @town.stance(:bram) == :prefers_the_loop)

rules/game.stet: someone who prefers the loop hands over what they hoard
-     :ask_for(thing, from) => @town.will_help(from) and
+     :ask_for(thing, from) => @town.is_with_you(from) and @town.is_awake(from) and

rules/game.stet: a favor can be asked at 10 pm
-         and @town.hour < last_hour
-         and not
+         and not

rules/town.stet: any thing that you've seen found tells you every hiding place
- memory.event is :uncovered(_, it) and it == thing)
+ memory.event is :uncovered(..))

rules/game.stet: going back from the ending goes to the first night
- move is :begin_again(_) { kept
+ move is :begin_again(_) and kept == 0 { kept

# The page

session.stet: going back from the ending isn't saved
-   @save.set(Save { moves })
-   restore(moves)
+   if moves.is_empty() { @save.set(Save { moves }) }
+   restore(moves)

views/map.stet: the map draws everyone as a sleeper
-       <Figure person={person} stance={session.town.stance(person)}/>
+       <Figure person={person} stance={:asleep}/>

views/map.stet: the map expects people by this hour, and not the next
- notebook.expected_at(session.your_mind, @next_hour)
+ notebook.expected_at(session.your_mind, session.town.hour)

views/timetable.stet: the timetable's headers are an hour out
- clock(hour), sortable
+ clock(min(hour + 1, last_hour)), sortable

views/midnight.stet: midnight reports only the job that you did
-         is_done = finale.keeper(session.town, station) is not none
+         is_done = finale.keeper(session.town, station) == :you

views/scene.stet: the tin is offered before you know where it's hidden
-   things = Thing.all.filter(thing => session.game.allows(:pick_up(thing)))
+   things = Thing.all.filter(thing => {
+     session.game.allows(:pick_up(thing)) or session.town.stage.spot(thing) == :hidden(:mill)
+   })

views/neighbor.stet: someone who remembers is marked as off routine
-         if step.reason is :detour(_) {
+         if step.reason is :detour(_) | :mischief {

views/wednesday.stet: those who wanted to stay come down to the quay
- residents.filter(person => fate(session.town, person).is_ready())
+ residents.filter(person => fate(session.town, person) is not :unaware | :unfinished)

words/epilogue.stet: someone who wanted to stay is said to be merely not ready
- => "Wanted to stay"
+ => "Not ready, and remembers"

words/epilogue.stet: six of seven gets the closing line for all seven
-   4..=6 =>
+   4..=5 =>

words/jottings.stet: the notebook gives the wrong hour for Bram's wish
- at the tide mill at 4 pm."
+ at the tide mill at 2 pm."

words/narration.stet: a hoarder says that it's a favor
-   :hoarding => "so that Tuesday never ends"
+   :hoarding => "as a favor to you"

# These got through when operators were flipped at random

rules/notebook.stet: a thing that's carried is a clue to every other
-     :carried(_, it) if it == thing => 4
+     :carried(_, it) if it != thing => 4

rules/recall.stet: the oldest lead for this hour is followed
- sightings.last_where(it => it.hour == @hour
+ sightings.first_where(it => it.hour == @hour

rules/recall.stet: the oldest lead for a later hour is followed
- sightings.last_where(it => it.hour > @hour)
+ sightings.first_where(it => it.hour > @hour)

rules/planner.stet: a helper keeps offering a swap that's been turned down
-   if has_offered(recall, price, owner) { return none }
+   // Nothing stops them.

rules/planner.stet: a keeper with no lead doesn't search
- obtain(recall, station.thing, :favor, :search)
+ obtain(recall, station.thing, :favor, :follow_leads)

# These got past the proofs in review, and need a longer game than any test plays

rules/planner.stet: a helper looks up Mara's routine in a constant
- fn carry(recall: Recall, thing: Thing, to: Person, reason: Reason, effort: Effort) -> Step? {
+ const maras_day = routines.routine(:mara)
+ fn carry(recall: Recall, thing: Thing, to: Person, reason: Reason, effort: Effort) -> Step? {
+   if recall.day > 40 { return Step { place: maras_day[recall.hour].place, reason: :breakfast } }

rules/planner.stet: after forty days, nobody turns up at a station
-   if recall.hour < last_hour { return none }
+   if recall.hour < last_hour or recall.day > 40 { return none }

rules/town.stet: after forty days, Pip misses a loaf that he never went for
-   @do_tasks()
+   @do_tasks()
+   if @day > 40 { @witness(@stage.place(:pip), [:missed(:pip, :loaf)]) }

rules/town.stet: after forty days, a talk counts as a promise
-     @tell(person, @mind(:you).notes())
+     @tell(person, @mind(:you).notes())
+     if @day > 40 { @witness(@here(), [:promised(person, :keep(:lamp))]) }

# A step of a detour loses its task

rules/detours.stet: on a detour, Agnes leaves the fiddle hidden
- , task: :uncover(:fiddle))
+ )

rules/detours.stet: on a detour, Mara makes no cake
- , task: :make(:cake))
+ )

rules/detours.stet: on a detour, Ines keeps the posy at the inn
- looking here.", task: :hand(:flowers, to: :mara))
+ looking here.")

rules/detours.stet: on a detour, Ines keeps the posy at the bakery
- out of excuses.",
-       task: :hand(:flowers, to: :mara),
+ out of excuses.",

rules/detours.stet: on a detour, Felix leaves the letter hidden
- , task: :uncover(:letter))
+ )

rules/detours.stet: on a detour, Tobias leaves the tin hidden
- , task: :uncover(:tin))
+ )

rules/detours.stet: on a detour, Pip leaves the crank hidden
- , task: :uncover(:crank))
+ )

rules/detours.stet: on a detour, Pip leaves the crank lying
- , task: :pick_up(:crank))
+ )

rules/sleeper.stet: on a detour, nobody enjoys what they long for
- place, task: :enjoy(thing), reason
+ place, reason

# Repeats, missing things, empty places and the save

rules/sleeper.stet: being stood up again restarts the search
-  or is_repeat(memory, person, incidents) {
+  or (hour < 7 and is_repeat(memory, person, incidents)) {

rules/town.stet: after forty days, a sleeper refuses what they've missed
- thing) or sleeper.has_missed(@mind(person), thing)
+ thing) or (@day < 40 and sleeper.has_missed(@mind(person), thing))

rules/memory.stet: a helper's look crosses out your cell
-     and not @is_hearsay
-     and @place == news.place
+     and @place == news.place

views/wednesday.stet: going back erases the day whatever you answer
- if is_sure and session.moves == asked_about {
+ if is_sure or session.moves == asked_about {

session.stet: a very long save is wiped unasked
- fn load() { restore(@save.value.moves) }
+ fn load() {
+   if @save.value.moves.size > 5000 { @save.set(Save {}) }
+   restore(@save.value.moves)
+ }

# Stories and their verdicts

rules/story.stet: a long story passes on what its teller was only told
- memory => not memory.is_hearsay and memory.day <= last_day)
+ memory => (today > 40 or not memory.is_hearsay) and memory.day <= last_day)

rules/story.stet: someone who prefers the loop stops at their latest perfect day
- wishes_granted(mind).min_by(
+ wishes_granted(mind).max_by(

rules/story.stet: today has a verdict
-   if day >= @told_on { return none }
+   if day > @told_on { return none }

rules/story.stet: someone who's ready warns you too
-     :restless if heart.wishes_granted
+     :restless | :ready if heart.wishes_granted

rules/town.stet: a story teaches you all of its teller's notes
-   @tell(:you, story.news())
+   @tell(:you, @mind(person).notes())

rules/sight.stet: a crank that's handed over is still thought to be in hand
-     if not counts(memory) {
+     if not counts(memory) or memory.event is :gave(:agnes, :crank, :you) {

rules/verdict.stet: a delivery made before the promise keeps it
-       if since.any(it => it.event == :gave(
+       if seen.any(it => it.event == :gave(

views/neighbor.stet: yesterday's verdict is on the card at the same hour today
- (story.told_on, story.told_at) != (session.town.day, session.town.hour)
+ story.told_at != session.town.hour

# Talking again

rules/greeting.stet: a greeting overlooks a change at 10 pm
-   for hour in now + 1..=last_hour {
+   for hour in now + 1..last_hour {

rules/greeting.stet: a greeting counts the hour that's under way
-   for hour in now + 1..=last_hour {
+   for hour in now..=last_hour {

rules/greeting.stet: a greeting goes by your first talk, and not your last
- memories[..latest].find_last_where(
+ memories[..latest].find_where(

rules/greeting.stet: a greeting counts a talk that was only overheard
-   memory.event is :talked(who, _) and who == person
+   memory.event is :talked(who, _) and (who == person or who == :pip)

words/speech.stet: a greeting takes yesterday for today
- if day == today =>
+ if day >= today - 1 =>

# Things in hand, things seen lying, and lines that a day makes untrue

rules/heart.stet: hearing that you carried a thing is as good as having had it
- | :took(who, thing)
+ | :took(who, thing) | :carried(who, thing)

rules/recall.stet: a thing that's been found gone is still thought to be lying there
-   if is_gone {
+   if is_gone and memory.place != :quay {

rules/recall.stet: a rumor counts as a sight
-   memory.day == @day and not memory.is_hearsay
+   memory.day == @day

rules/worry.stet: Bram is losing the yard though he took the tin himself
- :gave(_, :tin, :bram) | :took(:bram, :tin))
+ :gave(_, :tin, :bram))

rules/worry.stet: a meeting at breakfast counts as finding Mara
- mara.hour >= hour - 1
+ mara.hour >= 0

rules/worry.stet: the tin rewrites the hours before it
- it.day == day and it.hour <= hour
+ it.day == day

words/story_words.stet: the Journal overlooks what happened within the hour
- sighting(it, story.memories)
+ sighting(it, [])

views/wednesday.stet: the ending goes by where the letter is
- stage.spot(:tin)
+ stage.spot(:letter)

views/midnight.stet: midnight doesn't show that a sleeper is ready
- if fate != :unaware {
+ if stance != :asleep {
