# Night Train Wake-Up Round

A sleeping car attendant's guide. It times her knocks, breakfast trays and bedding collection to each passenger's stop, and lets people sleep longer when the train is late. It's a web page with no server, written in Stet, whose pages are experimental.

    stet run --watch    # serves it at http://127.0.0.1:8080 (needs Node 22.15 or later)
    stet test           # runs the tests, some of them in Chromium
    stet prove          # proves the claims
    stet release        # writes the site to site/dist

## Using it

The page opens on a practice night. Change the delay and watch the round move, or press **Play** to see the morning go by.

For a real night, press **Set up my own night**, which runs by the device's clock.

1. In **Timetable**, enter the stops, with the minutes that the train can make up before each. If only one car reaches a stop, say which. The train divides at the last stop that both reach.
2. In **Berths**, enter each passenger's stop, notice and breakfast, and **Wake at** if they ask for a time by the clock.
3. Work from **Round**. Keep the delay up to date, pressing Enter if you type it, and tick off each visit. At each stop, a **call** has her at the door, to tick people off as they leave. **Chime** rings when either is due, but only while the page is on the screen. After the divide, trays and bedding that she can't reach are under **Left undone**.
4. On a full train, tick **Strip beds after people leave** under **Change details**. The beds that stay with her then wait under **Beds to strip**.

The night is saved in the browser, and once the released page has loaded, it opens without a signal.

## Where the brief was silent

These are rules, which the owner has confirmed.

- **A passenger can ask to be woken at a time by the clock,** which is any time of the night. Their knock is then due at that time, however the delay changes, unless that's too late for them. It's planned, and is hers or her colleague's, like any job with that deadline. If she can't make it, it's marked late, which is no conflict in itself. Their tray and bedding keep their deadlines. She can change the time or clear it, and it stays with them through a change of berth or stop. None of that has anyone woken twice.
- **A time can only bring a knock forward.** The knock is due at their time or at the deadline that it would have without one, whichever is sooner. If Zoe leaves at 08:45 with 30 minutes of notice and asks for 08:30, her line says "asked for 08:30, but has to be up by 08:15". A delay puts that off as far as 08:30, and no further. To let her sleep until 08:30 on a punctual train, shorten her notice.
- **The time that they asked for shows** on their knock's line, in place of the minutes, and also for someone who has to change cars. Who's woken when gives it beside the notice, under Asked for. Until the train has divided, Gets at least allows for how late her colleague could get to a knock in the note. The delay panel doesn't count them among those who get more time in bed.
- **A knock in the note may miss its time** if the train divides later than it could, or her colleague has others to wake first. That's a conflict only if the notice is short too.
- **She can't be in both halves of a divided train.** She chooses a car, and everyone in the other is served before the divide. If she says that a colleague takes it over, what's due later goes in a note for them instead.
- **Who has each job is settled when the train divides,** as it stood under the last delay that she entered before then. The train has divided once the clock is past the divide's time plus the delay. No delay entered after that gives her a job from the note, or puts a job of hers in it, even after a reload. The note's times still follow her delay. If a new delay, by any control, would put a divided train back before its divide, she's first asked whether it really hasn't left that station. If she agrees, the jobs are shared afresh, and the delay counts from when she entered it. Otherwise nothing changes.
- **Once the train has divided, a change to a passenger is refused if it would put a knock of hers in the note.** So is a time or notice that would take a knock out of it. Nothing is saved, and she's told why. Someone whose knock is still hers counts as asleep, whichever car they're in.
- **The note's knocks are timed together.** Her colleague starts at the first door when the train divides, as late as it is now. They make all knocks before other jobs, by deadline, then compartment, then bunk from the lowest, at her speed. The note lists sleepers in that order, and then those who need no knock. Each who may get short notice is a conflict, with the minutes, until the train has divided or she wakes them herself and ticks Already awake. The timing doesn't change who has each job.
- **Once the train has divided, some jobs of hers are left undone:** trays and bedding at the other car's berths, and any tray for someone she has moved, which says what car they're in. They're listed apart, and she can still tick each one. They take no place or time in her round, ring no chime, aren't among the trays to prepare, and are neither conflicts nor in the note. They return if the train turns out not to have divided. Knocks and moves stay in the round, with their conflicts.
- **The delay is how late the train is now,** and not a forecast. That places the train in the timetable, and the slack of the legs behind it no longer counts. The leg that it's on keeps its slack, up to the minutes that it has left. A train is never taken to be early.
- **A removed stop's slack goes to the next stop on its line,** and she's told. Another on its line with the same time counts as the next. If the train divided there, it goes to each half's first stop. A line's last stop passes nothing on. If a stop would pass 240 minutes, the removal is refused and nothing changes.
- **Someone in the wrong car** is pointed out at once, with a free berth if there's one. Once the train has divided, no berth is offered, and she's told that it has divided. If they stay, the round wakes and serves them as if the divide were their stop, and then moves them. Until they're moved, their notice is judged that way too, asleep or awake. A shortfall is a conflict that names the divide and the minutes. If they were woken too late and haven't been moved, it stays after the divide, until their own stop is expected.
- **Each stop that her car reaches has a call,** while anyone for it hasn't been seen off. It lists them, from both cars, with their berths and the stop's earliest and expected times. It starts at the earliest time, or as soon after as she's free, and takes 3 minutes. She isn't free during her rest, and a call that starts late is no conflict until it's overdue. The door is a 1 minute walk from her car's compartments, and 2 from the other's. A call counts as a visit for the next visit, Done, the chime and practice. It stays until it's ticked, also after the divide. On a late train the chime rings from its earliest time, and Still as late moves it.
- **Work fits around calls.** Work that would overlap one, counting the walks, is brought forward, and what there's no longer time for follows it. That goes job by job, so a call can split a shared visit in two. But a knock or move that would then miss its deadline goes first, and the call waits. If there are several, they go ahead in their turn, until the rest can follow it in time. No tray or bedding makes a call start later, and deadlines don't change.
- **She sees off one passenger, or all in the call by Done.** If any of them hasn't been woken, or the stop's earliest time hasn't come, she's asked first, by name. Someone who's seen off is owed only their bedding. Their other jobs and their conflicts go, without being recorded as done, and return if she takes the tick back, by Put back or Undo. They stay seen off if she changes their stop or berth.
- **Someone in a call counts as gone only once she has seen them off.** When the clock is more than 3 minutes past their stop's time plus the delay, they're a conflict, since they may still be aboard. If she gives them a later stop, they leave this call and keep what has been done for them. People for the other half's stops are counted by the clock.
- **With "Strip beds after people leave", bedding waits** if its passenger's stop is one that her car reaches, and its berth is in her car or the train doesn't divide. It's listed under Beds to strip, has no deadline, takes no time in her round and rings no chime. A bed is ready once its passenger is seen off. Ready beds come first, and then the others. Both go by car, with the front one first whatever its number, and then by compartment and bunk from the lowest. Each names anyone still asleep behind that door. She can tick any bed. The choice is off at first, and turning it off returns the unticked beds to the round. A new night's form begins with the last night's choice, as it does with her other details.
- **Conflicts come from her rest, from falling behind, from a delay that shrinks,** from a note that her colleague can't get through in time, or from a call that's overdue. When time is short, knocks and moves go ahead of trays and bedding, which are then marked as late.
- **When time is short, times by the clock give way too.** Knocks that are needed for someone's notice, and moves, go ahead of knocks that are due only because of a time, which are then marked as late. A knock with a time is as urgent as any other once its own passenger's notice or the divide is at stake. Deadlines don't change, and when there's time for everyone, every time is met.
- **A tray is due 25 minutes before the stop,** or at the start of the notice if that's shorter, and bedding 5 minutes before. Jobs at one door share a visit if they're due within 15 minutes of its first. Each visit aims to end with 5 minutes to spare, which she can change.
- **A knock takes 1 minute,** a tray or bedding 2, and a move 4. A walk takes 1 minute, or 2 between cars.
- **Nothing leaves the round until she ticks it,** however overdue, unless the divide leaves it undone, she sees its passenger off or she lets bedding wait. Only she can bring a ticked job back, by Undo, Put back or a passenger's form.
- **The Round screen says when the chime won't ring for her.** That's while her own night has a visit left, and Chime is off, as it is after a reload, or the practice night is showing. It isn't a conflict.
- **Each car has 12 compartments of 3 berths, and a night runs from 18:00 to 17:59.** Times are the wall clock's.
- **A delay that shrinks so far that the divide is suddenly behind her** counts as entered after the divide, and moves no job between her and her colleague.
- **A new timetable or date that puts the divide ahead again shares the jobs afresh.** Other changes to a stop or her duty, and those to a passenger that aren't refused, can still move a job after the divide, judged by the delay that stood then.
- **A night that was saved before the page kept the delay at the divide** is settled under the delay that it was saved with. One from before there were calls opens with nobody seen off, and bedding doesn't wait. In one from before Wake at, nobody has a time.
- **Correcting the date of her own night leaves the delay and each tick at the moment when she entered it.** So a delay from the day before counts as a day old, and all the slack is allowed for.
- **A dialog saves nothing, and says so, if another tab has changed what it's about** since it opened. For New night and Set up my own night, that's all of her own night.
- **The plan never knows that she has begun a visit,** so while she's at a door it can show a conflict that her tick will clear, or make another job the next. Done then asks whether that's really what she did, as it does if the divide changes the next visit. It asks whatever she has entered, ticked or undone since a visit or call was due, in any tab and after a reload, until she has ticked that one or said that she made the next. For a visit that's now left undone, it asks only for 10 minutes after the divide, or after the change that put the divide behind her, while she could be on her way back from it.
- She may set out early. So Done also asks if her own change displaces a visit that was up to 10 minutes off, until that visit would have been over. And it always asks if the tap itself changes what the button is for, by entering a delay that she has typed.
- After the divide, a knock that she has ticked counts as hers. So it can't go into the note by Put back, or by unticking Already awake. Undo is refused in the same way for a change to a passenger that she made before the divide, and still takes back any that she made after it.
- Times give way only in her own round. Her colleague's knocks keep the order that the rules give them.
- Someone who's first entered after the divide has never had a knock of hers, so theirs can go in the note.

## Limits

The owner has accepted these, and the page gives no warning of them.

- **An early knock is no conflict,** so a busy stop wakes people hours early. If 24 people want breakfast and 30 minutes of notice at one stop, the first is woken 2 h 24 before it. With 40 it's 3 h 59, and with 72 it's 6 h 59. Someone with a time is brought forward too: ahead of 24 such people, a knock for 06:30 can be at 05:13.
- **A change of berth forgets the old bed,** even if it has been slept in.
- **A night that's set up after 06:00 is dated that evening,** unless she changes it.
- **A berth that's used twice keeps its ticks.** If she types a new passenger over one who was seen off, they count as seen off, and get no knock, call or conflict. She has to remove the first.
- **Slack that the train has just used is counted again,** if she enters the smaller delay before that leg is over. The stop then moves too early, which can give a false conflict.
- **Slack that's guessed high can put calls in the wrong order,** and Done may then see off the later stop's people with no question.
- **A delay that's typed but not entered doesn't count,** though the field shows it. Her next tap enters it.
- **A change of the clocks, or of the phone's time zone, can cut a notice by that hour.** Nothing shows until the clock has jumped.
- **A tick forgets the walk to the next door.** So it can clear a true conflict, and promise up to 2 minutes more than someone gets.
- **A tray or bedding that was planned in time can become late,** even if she follows the round to the minute.
- **The note can ask for a knock before her colleague is there,** if the train is late. Nothing marks it as late. Any conflict goes at the divide, and Gets at least then goes by the note's time.
- **When she's behind, "let them sleep on" can name someone whose own knock is overdue.**
- **She can rest through the handover.** No conflict or chime says that the note has to be given.
- **Undo goes back 50 steps.** After that it still says that it has undone a change, and hasn't.
- **On a full train that's hours behind, Done or a change can take a few seconds.**

## What's proved

These hold for every night, delay and time, with or without Wake at. They're claims in site/src/rules, mostly on `plan` in round.stet. They all have the same limits:

- They go by what she has ticked. That Done ticks the visit that she saw is only tested.
- They don't know what her colleague has done, or what's on a note that she has already handed over. Once the train has divided, a knock in the note is never a conflict.
- They go by the delay that she has entered and by a clock that doesn't jump, and don't know which door she's at. "Limits" says what that can cost.
- They're about the plans that the planner returns. It's proved to end, but it could still panic, as on a number that overflows.

### Deadlines and notice

- **Wake-ups allow for full recovery.** Notice is measured to when the train would arrive if it used all the slack of the leg that it's on and those ahead. It can't arrive sooner. The slack is taken as she entered it, even if it's more than the leg is long, or the train has already used some of it.
- **Removing a stop loses none of the slack on the way to another,** and adds none. The other stops are otherwise unchanged, and a refusal changes nothing. That it's refused only when it has to be is tested.
- **Every job has exactly the deadline that the rules above give it,** in her round, in the note and left undone. For someone who rides on in a car that she leaves with no colleague, the knock and the tray are due at least 15 minutes before the divide, and the bedding by the divide.
- **A time by the clock changes one deadline, and never puts it off.** That passenger's knock is due at their time, or at its usual deadline if that's sooner. If the time is soon enough on a punctual train, no delay moves that deadline. Every other job keeps its usual one. This is only about deadlines: the knock can still be made early or late, and fitting it in can move other jobs, or cut someone else's notice and cause a conflict.
- **Each job is left as late as the round's order allows.** It's aimed at its deadline, less her margin and up to 15 minutes to share a visit. It ends sooner only to make way for a call or the next job, and then by at most 6 minutes for each job in the round and 10 for each call. That comes to hours even on a half-empty train, and another order might give more sleep. The exception is when a call has to wait: she then makes the knocks and moves before it without a break.
- **Everyone she wakes gets their notice, or the conflict is listed.** Each sleeper who isn't recorded as seen off has exactly one knock, in her round or in the note. One in her round ends at least their notice before the earliest arrival. If not, there's a conflict with the minutes that they do get, however far off the knock is. Someone who was woken too late is a conflict too, until their stop is expected or they're seen off. For someone in the wrong car, notice is measured to the earliest that the train could divide, and not to their move, which she may make sooner.
- **The note's knocks give their notice too, or else each that's short is a conflict until the train has divided.** That assumes that one colleague starts as the train divides and makes them in turn, and that the delay doesn't grow. The knocks come first in the note, in the order that the rules give, and each one's deadline gives the full notice. It isn't proved that her colleague can meet those deadlines, so a Wake at time can be missed with no warning. The note's trays and bedding aren't timed.
- **A knock that the divide may cut off is a conflict.** That's a knock of hers that ends after the train could divide, if the sleeper rides on past the divide and their berth or stop is in the other half. Once the train has divided, each knock of hers in the other car has a conflict, whatever the stop.
- **Anyone in the wrong car has a move,** unless they've been seen off, and nobody else does. It ends before the train could divide, or else it's a conflict. Recording the move leaves them in the right car. That Done on its visit records it is only tested.
- **A berth is offered only until the train has divided,** and is a free one in the car that goes to their stop.
- **Every conflict is true of the plan.** Each is about an overdue call, or a knock or move that's short of time, and its minutes are right. That assumes that all that isn't ticked is still to do and that no slack on this leg has been used, and another order might avoid the conflict. A job is planned late only if she works without a break until then, from now or from the end of her rest. Waiting for a call to be over isn't a break.

### Who does what, and in what order

- **Nobody is woken or fed twice.** Someone who has been woken has no knock in the plan, and someone who has been fed has no tray. The same goes for bedding. A new delay, timetable or date keeps those records. So does a change of booking or berth, which leaves the old berth empty. Setting, changing or clearing a time adds no knock and takes none away, though until the divide it can move one between her round and the note.
- **A tick changes only what it's for:** one record, or those of one visit's jobs. Only Put back and a passenger's form take a tick back. Undo and a new night replace the whole night, and are only tested.
- **Each passenger's jobs come in order in her round, however far behind she is:** knock, tray, bedding, move. Only an urgent move may go ahead of the tray and the bedding. A move counts as urgent if a call waits for it, or if it's due soon after now or after a call that waits. Soon means within 6 minutes for each job in the round and 10 for each call. If she shares a passenger's jobs with her colleague, hers are the earlier ones. A tray that's left undone doesn't hold up the bedding.
- **The note has just the knocks, trays and bedding that are due after the earliest that the train could divide,** for people who are in the colleague's car and stay in it. So on a late train, a job in the note can fall due before her colleague is there. Until the train has divided, the note goes by the latest delay.
- **Every job that's owed is in exactly one place: her round, the note, left undone or the beds to strip.** The beds to strip are just the bedding that the rules let wait. Nothing is left undone before the divide. After it, what's left undone is her trays and bedding in the other car, and her trays for people who have been moved.
- **After the divide, no delay moves a job between her and her colleague,** unless it puts the train back before the divide. Nor does a delay that shrinks so far that the divide is suddenly behind her, or time that passes after a delay. Jobs that are left undone and beds to strip count as hers. All her delays are entered through one place. That it asks her before it takes the divide back is only tested.
- **After the divide, no change to a passenger adds a knock to the note,** whatever their new berth, stop, time or notice. A sleeper who keeps their berth and stop keeps their knock in it. The check refuses nothing before the divide, or if the note keeps the same knocks. That the page makes it on each change, and on Undo, is only tested.
- **The headcount has someone asleep just while they're owed a knock,** unless it has gone with her colleague at the divide.
- **Everyone for a stop that her car reaches has been seen off, or else is in exactly one call,** at their own stop, and is a conflict once it's overdue. Only her tick, or Play in the practice night, sees anyone off, and that records no job as done. No delay, timetable or date takes it back. Someone who's seen off is in no call, has no conflict and is owed only their bedding.
- **No job is planned during a call,** or the walk to or from it. A call starts at its stop's earliest time, or now if that has passed, unless her rest or the call before isn't over. Only knocks and moves can hold it up any longer. It then starts just as she's back, and no tray or bedding is planned before it.
- **One person can do it.** She has time for each job and for the walk to the next, though none is allowed for the walk to the first. No job starts in the past or during her rest. Each visit's jobs are all for berths behind its door.

## What's only tested

- That the order is a good one, and that knocks and moves do go first when time is short. Generated nights are played to the end against a plain model of the train, and when she follows the round from the evening with no rest or colleague, there's no conflict, everyone with a time is woken by then and each move comes last. Others hold her up, and vary her rest, the delay and people's times. The order is a rule of thumb, so another might avoid a conflict that this one reports.
- That no short notice, and no knock or move that misses the divide, waits behind a time that could have given way, and that every time is met when going by deadline would leave time for all. Generated crowded nights are planned minute by minute.
- That a call waits for each knock or move that would be late after it, and no longer, and that it would start no sooner if every tray and bed were done. Generated busy nights are planned minute by minute.
- Who's counted as awake or gone, the question before someone is seen off, and the order of the beds to strip.
- Who's counted as getting more time in bed, and the notice that Who's woken when gives.
- Which jobs share a visit, which is compared with a paper list on generated nights.
- That Done asks before it ticks a job that has taken the next visit's place, and only then, apart from the 10 minutes' limit after the divide and a visit that she may have begun early. Generated page tests let time run short and the train divide, and draw delays, ticks, Put back, Undo and reloads between her setting out and her tap.
- That the shorter rest which she's offered in the evening clears the conflicts that her rest caused, and that until the divide a berth is offered whenever one is free.
- That the note's jobs stay there after a reload, and sharing afresh after a new timetable or date. Generated waits, delays, visits and reloads around the divide are compared with a note that's kept on paper.
- That she's asked before a delay takes the divide back, by each control, and that the warning about the chime shows just when it should.
- That the page gives the rules the right time and what she typed, and tells them when the date has changed.
- All that the page shows and saves, including that it draws the conflicts that the plan lists. Page tests read back its times, lists and totals, and try mistakes, double taps, two tabs and a phone's screen.

A saved night is checked each time that it's read, and is refused if a passenger's stop is missing or a number that she enters is out of range. The times that the page records aren't checked, so one that's edited by hand can make it panic.

When Wake at was added, 2,000 generated nights with no times were planned by the old code and the new, and came out the same. So did 6,000 when times were made to give way, as did 2,500 with times and no conflict. Opening without a signal was tried once by hand. The chime's sound and keeping the screen on haven't been tried on a real device.

## The code

site/src/rules has the rules, with no vars or views. desk.stet has the state, and site/src/views has the views, with their styles and tests beside them.

The page uses Stet's look, dialogs, tabs, toasts, icons, data tables and undo. It leaves extra/data_table out of the round and the car plans, which are a timeline and a floor plan. It leaves extra/sortable, since the order is worked out and not chosen, widgets/combobox, since a phone's own picker is quicker for a dozen stops, and widgets/relative_time, which can't follow the practice clock.
