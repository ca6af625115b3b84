# Night Train Wake-Up Round

This is a guide for the attendant of two sleeping cars. It times her knocks, breakfast trays and bedding collection to each passenger's stop, and lets people sleep longer when the train is late. It also tells her who has to change cars before the train divides, and warns her early of a *conflict*, which is a promise that she may not be able to keep.

It's a web page with no server, written in Stet, whose pages are experimental. The night is saved in the browser, and once the released page has loaded, it opens without a signal.

    stet run --watch    # serves it at http://127.0.0.1:8080 (needs Node 22.15 or later)
    stet test           # runs the tests, some of them in Chromium
    stet prove          # proves the claims
    stet release        # writes the site to site/dist

## Working a night

1. Press **Set up my own night**, which runs by the device's clock. Say which car she stays with, whether a colleague takes over the other, and when her rest ends.
2. In **Timetable**, enter the stops, each with its *slack*, the minutes that a late train can make up before it. If only one car reaches a stop, say which. The train divides at the last stop that both reach.
3. In **Berths**, enter each passenger's stop and breakfast, and their *notice*, which is how long before the stop they want to be woken. Fill in **Wake at** if they ask for a time by the clock.
4. Work from **Round**, and keep the delay up to date, pressing Enter if you type it. Press **Done** after each *visit* to a compartment, and after each *call*, when she sees people off at the train's door. **Chime** rings when either is due, but only while the page is on the screen.
5. If she has a colleague, give them the *note* of their jobs just before the train divides. Afterward, trays and bedding that she can't reach are under **Left undone**.

On a full train, tick **Strip beds after people leave** under **Change details**. The beds that stay with her then wait under **Beds to strip**.

## An example

The page opens on a practice night, whose clock moves only when it's told to. It's 05:12, and the train is 35 minutes late. Amara and Jonas, in 21/2, leave at Karlsruhe, and their knocks and trays are the next visit, at 05:25.

1. She types 50 under **How late is the train now?** and presses Enter. Karlsruhe is timetabled at 05:40 and has 4 minutes of slack, so the train can't be there before 06:26. The visit moves to 05:40.
2. She presses **Next visit**. The clock goes to 05:40, and the page says "Go now".
3. She presses **Done at 21/2**. The next visit is to Farid in 22/1, at 05:58.
4. She enters a delay of 70. Farid's visit moves to 06:18, and Amara and Jonas get no second knock or tray.
5. She enters 30. Farid's visit is now due at once, at 05:40, and there are two conflicts. One says "Amara Okafor in 21/2 is awake, but of the 35 min before Karlsruhe may have had only 26."
6. She presses **Undo**. The conflicts go, and Farid's visit is at 06:18 again.

**Play** runs the rest of the morning, and **Start over** goes back to 05:12.

## What's proved

These hold for every night, delay and time. They're claims in site/src/rules, mostly on `plan` in round.stet. They go by what she has ticked and entered, and by a clock that doesn't jump. They don't know which door she's at, what her colleague has done, or what's on a note that she has handed over. The planner is proved to end, but it could still panic, as on a number that overflows.

- **Wake-ups allow for full recovery.** The train can't arrive before the time that notice is measured to, if the slack is as she entered it. Removing a stop leaves the same slack on the way to every other.
- **Every job has exactly the deadline that the rules give it.** Wake at changes only that passenger's knock, and never puts it off. The knock itself can still be early or late, and can cut someone else's notice.
- **Everyone she wakes gets their notice, or a conflict gives the minutes that they do get.** That includes someone who's already awake, until their stop is expected or they're seen off. A knock that the divide may cut off is a conflict too.
- **The note's knocks come first and in order, and each gives its notice or is a conflict** until the train has divided. That assumes that her colleague starts at the divide and that the delay doesn't grow. It isn't proved that they can meet the note's times, and its trays and bedding aren't timed.
- **Everyone in the wrong car has a move,** unless they've been seen off, and nobody else does. It ends before the train could divide, or is a conflict. A berth that's offered is free and in the right car, and none is offered after the divide.
- **Every conflict is true of the plan,** and its minutes are right, though another order might avoid it. A job is planned late only if she works without a break until then, apart from waiting for calls to be over.
- **Nobody is woken or fed twice.** A knock, tray or bedding that's ticked isn't planned again, and no new delay, timetable, date, booking or berth loses that tick. Changing Wake at adds no knock and takes none away. A tick changes only what it's for, and only Put back and a passenger's form take one back. Undo and a new night replace the whole night, and are only tested.
- **Every job that's owed is in exactly one place,** and it's the one that the rules give it: her round, the note, Left undone or Beds to strip.
- **After the divide, no delay moves a job between her and her colleague,** unless it puts the train back before the divide. No change to a passenger who's already entered adds a knock to the note, and a sleeper who keeps their berth and stop keeps their knock in it. The check that sees to this refuses nothing before the divide, or if the note keeps the same knocks. That the page makes it on each change and on Undo is only tested.
- **Everyone for a stop that her car reaches has been seen off or is in exactly one call,** and is a conflict once it's overdue. Only her tick, or Play, sees anyone off. The headcount has someone asleep just while they're owed a knock that hasn't gone with her colleague.
- **One person can do it.** She has time for each job, call and walk, apart from the walk to the first. Nothing starts in the past or during her rest, and a call starts as soon as it can, unless knocks or moves hold it up.
- **Each passenger's jobs come in order,** and hers before her colleague's. A move may go ahead of the tray and bedding only if a call waits for it, or if it's due within a round's length of now or of a call that waits. A round's length is 6 minutes for each job and 10 for each call.
- **Each job is left as late as the round's order allows,** except while a call waits. It makes way for other work by at most a round's length, which comes to hours even on a half-empty train.

## What's only tested

- **The order is a good one,** though it's a rule of thumb. Generated nights are played to the end against a plain model of the train, and have no conflict if she follows the round with no rest or colleague. Crowded ones check minute by minute that trays, bedding, calls and times give way just as the rules say. Shared visits are compared with a paper list.
- **Done ticks the visit that she saw,** and asks when it should. Generated page tests put delays, ticks, Put back, Undo and reloads between her setting out and her tap. The questions before she sees someone off or takes the divide back are tested too.
- **The note survives a reload,** and is shared afresh after a new timetable or date. Generated nights are compared with a note that's kept on paper.
- **The page's advice is sound.** The shorter rest that it offers clears the conflicts that her rest caused, a berth is offered whenever one is free before the divide, and removing a stop is refused only when it has to be.
- **The page gives the rules the right time and what she typed, and shows and saves the right things.** That includes the conflicts, who's awake or gone, who gets more time in bed, Who's woken when, the order of the beds, and the chime's warning. Page tests read these back, and try mistakes, double taps, two tabs, a phone's screen and the example above.

Opening without a signal has only been tried by hand. The chime's sound and keeping the screen on haven't been tried on a real device.

## The rules

### What must always hold

- **Wake-ups assume that the train makes up all that it can.** Notice is measured to a stop's *earliest time*, which allows for all the slack that's still ahead.
- **Every passenger gets their notice, or a conflict says so** as soon as that can be known.
- **Nobody is woken or fed twice.** Only she can bring a ticked job back, by Undo, Put back or a passenger's form.
- **Nothing leaves the round until she ticks it,** however overdue, unless it goes in the note or is left undone, she sees its passenger off, or she lets bedding wait.
- **She can't be in both halves of a divided train,** and once it has divided, no delay or change to a passenger leaves one of her knocks to a colleague who doesn't know of it.
- **Done asks before it ticks a job that has taken the place of the one she set out for,** within the limits under "Done's question".
- **A dialog saves nothing, and says so, if another tab has changed what it's about** since it opened. For New night and Set up my own night, that's all of her own night.

### The timetable and the delay

- Each car has 12 compartments of 3 berths. A night runs from 18:00 to 17:59, by the wall clock.
- The delay is how late the train is now, and not a forecast. That places the train in the timetable, so the slack behind it no longer counts, and the leg that it's on keeps its slack up to the minutes that it has left. A train is never taken to be early.
- A removed stop's slack goes to the next stop on its line, even one with the same time, and she's told. If the train divided there, it goes to each half's first stop, and a line's last stop passes nothing on. If a stop would pass 240 minutes, the removal is refused and nothing changes.

### Deadlines and order

- A knock is due at the start of the notice. A tray is due 25 minutes before the stop, or at the start of the notice if that's shorter, and bedding 5 minutes before.
- A knock takes 1 minute, a tray or bedding 2, and a move 4. A walk takes 1 minute, or 2 between cars.
- Jobs at one door share a visit if they're due within 15 minutes of its first. Each visit aims to end with 5 minutes to spare, which she can change, and nothing is planned during her rest.
- Each passenger is woken, fed, asked for their bedding and moved, in that order, though an urgent move can go ahead of the tray and bedding.
- When time is short, knocks and moves go ahead of trays and bedding. Moves, and knocks that are needed for someone's notice or the divide, also go ahead of knocks that are due only because of Wake at. No deadline changes, and what gives way is marked as late, which is no conflict in itself.
- Conflicts come from her rest, from falling behind, from a delay that shrinks, from a note that her colleague can't get through in time, or from a call that's overdue.

### Wake at

- A passenger can ask for any time of the night, and it can only bring their knock forward. However the delay changes, the knock is due then or at its usual deadline, whichever is sooner, and their tray and bedding keep theirs. It's planned and shared out like any job with that deadline. When there's time for everyone, every time is met, and one that she can't make is only marked as late.
- If Zoe leaves at 08:45 with 30 minutes of notice and asks for 08:30, her line says "asked for 08:30, but has to be up by 08:15". A delay puts that off as far as 08:30, and no further. To let her sleep until 08:30 on a punctual train, shorten her notice.
- She can change or clear the time, and it stays with the passenger through a change of berth or stop.
- The time shows on their knock's line in place of the minutes, even if they have to change cars, and beside their notice under Asked for in Who's woken when. The delay panel doesn't count them among those who get more time in bed.

### Calls

- Each stop that her car reaches has a call, while anyone for it hasn't been seen off. It lists them, from both cars, with their berths and the stop's earliest and expected times. It stays until it's ticked, even after the divide, and counts as a visit for the next visit, Done, the chime and practice.
- A call starts at the earliest time, or as soon after as she's free, and takes 3 minutes. So on a late train the chime rings from the earliest time, and Still as late moves it. The door is a 1 minute walk from her car's compartments, and 2 from the other's.
- Work that would overlap a call or its walks is brought forward, and what there's no longer time for follows it, so a call can split a shared visit. Knocks and moves that would then miss their deadlines go first, in their turn, and the call waits until the rest can follow it in time. No tray or bedding makes a call start later, and no deadline changes.
- She sees off one passenger, or all in the call by Done. If any of them hasn't been woken, or the earliest time hasn't come, she's asked first, by name.
- Someone who's seen off is owed only their bedding, even if she changes their stop or berth. Their other jobs and their conflicts go without being recorded as done, and return if she takes the tick back by Put back or Undo.
- Someone in a call counts as gone only once she has seen them off, while people for the other half's stops are counted by the clock. A late call is no conflict until it's overdue, more than 3 minutes past the stop's time plus the delay. Everyone left in it is then a conflict, since they may still be aboard. If she gives someone a later stop, they leave this call and keep what has been done for them.

### Before the divide

- She chooses a car. With no colleague, everyone in the other is served before the train could divide, with their knock and tray at least 15 minutes before and their bedding by then. A knock of hers that could end after the divide is a conflict, if the sleeper rides on and their berth or stop is in the other half.
- With a colleague, the note has the knocks, trays and bedding that are due after the train could divide, for people who are in the colleague's car and stay in it. It follows the latest delay.
- Her colleague is taken to start at the first door when the train divides, as late as it is now, and to work at her speed. They make all knocks first, by deadline, then compartment, then bunk from the lowest, and no time gives way. The note lists sleepers in that order, and then those who need no knock. This timing doesn't change who has each job.
- A sleeper in the note who may get short notice is a conflict, with the minutes, until the train has divided or she wakes them herself and ticks Already awake. Until the divide, Gets at least allows for how late her colleague could be. A knock in the note may miss its Wake at time, which is a conflict only if the notice is short too.
- Someone in the wrong car is pointed out at once, with a free berth if there's one. If they stay, they're woken and served as if the divide were their stop, and then moved. Until they're moved, their notice is judged that way too, asleep or awake, and a shortfall is a conflict that names the divide and the minutes. If they were woken too late, it stays after the divide, until their own stop is expected.

### After the divide

- The train has divided once the clock is past the divide's time plus the delay. Who has each job is then settled, as it stood under the last delay that she entered before. Later delays move the note's times but none of its jobs, even after a reload. A delay that shrinks so far that the divide is suddenly behind her counts as a later one.
- If a delay, by any control, would put the train back before its divide, she's asked whether it really hasn't left that station. If she agrees, the jobs are shared afresh and the delay counts from when she entered it. Otherwise nothing changes. A new timetable or date that puts the divide ahead again also shares them afresh.
- A change to a passenger is refused if it would put a knock of hers in the note, and so is a time or notice that would take one out. Nothing is saved, and she's told why. A knock that she has ticked counts as hers, so this covers Put back and unticking Already awake. Undo is refused in the same way for a change that she made before the divide, but takes back any that she made after it.
- Someone who's first entered after the divide has never had a knock of hers, so theirs can go in the note. Other changes to a passenger, a stop or her duty can still move a job, judged by the delay that stood at the divide.
- Her trays and bedding in the other car are left undone, as is any tray for someone she has moved, which says what car they're in. They're listed apart, and she can still tick each one. They hold up nothing in her round, ring no chime, aren't among the trays to prepare, and are neither conflicts nor in the note. They return if the train turns out not to have divided.
- Her knocks and moves stay in the round, with their conflicts, and someone whose knock is still hers counts as asleep in either car. Nobody in the wrong car is offered a berth, and she's told that the train has divided.

### Done's question

- Done asks "Have you already been to…?" if the visit is more than 10 minutes off.
- The plan never knows that she has begun a visit. So while she's at a door, it can show a conflict that her tick will clear, or make another job the next. Done then asks "Is this what you did at…?", whether time ran short, the train divided, or she entered, ticked or undid something. It asks in any tab and after a reload, until she has ticked the visit or call that was due, or said that she made the next.
- She may set out early, so Done also asks if her own change displaces a visit that was up to 10 minutes off, until that visit would have been over. It always asks if the tap itself changes what the button is for, by entering a delay that she has typed.
- For a visit that's now left undone, it asks only for 10 minutes after the divide, or after the change that put the divide behind her, while she could be on her way back.

### Beds to strip

- With Strip beds after people leave, bedding waits if her car reaches its passenger's stop, and its berth is in her car or the train doesn't divide. It has no deadline, takes no time in her round and rings no chime. She can tick any bed.
- A bed is ready once its passenger is seen off. Ready beds come first, and each group goes by car, with the front one first whatever its number, and then by compartment and bunk from the lowest. Each names anyone still asleep behind that door.
- The choice is off at first, and turning it off returns the unticked beds to the round.

### Her own night

- A new night's form begins with the last night's details, apart from the date, and that includes whether beds wait.
- The Round screen says when the chime won't ring for her, which is no conflict. That's while her own night has a visit left, and either Chime is off, as it is after a reload, or the practice night is showing.
- Correcting the date leaves the delay and each tick at the moment when she entered it. So a delay from the day before counts as a day old, and all the slack is allowed for.
- A saved night is refused if a passenger's stop is missing or a number that she enters is out of range. If it lacks the delay at the divide, its jobs are settled under the delay that it has. If it lacks the fields for calls or Wake at, nobody is seen off or has a time, and bedding doesn't wait.

## Limits

The page gives no warning of these.

- **An early knock is no conflict,** so a busy stop wakes people hours early. If 24 people want breakfast and 30 minutes of notice at one stop, the first is woken 2 h 24 before it. With 40 it's 3 h 59, and with 72 it's 6 h 59. Ahead of 24 such people, a knock that was asked for at 06:30 can be at 05:13.
- **A tick forgets the walk to the next door.** So it can clear a true conflict, and promise up to 2 minutes more than someone gets.
- **A tray or bedding that was planned in time can become late,** even if she follows the round to the minute.
- **When she's behind, "let them sleep on" can name someone whose own knock is overdue.**
- **Slack that the train has just used is counted again,** if she enters the smaller delay before that leg is over. The stop then moves too early, which can give a false conflict.
- **Slack that's guessed high can put calls in the wrong order,** and Done may then see off the later stop's people with no question. Slack is taken as entered, even if it's more than its leg is long.
- **A delay that's typed but not entered doesn't count,** though the field shows it. Her next tap enters it.
- **The note can ask for a knock before her colleague is there,** if the train is late. Nothing marks it as late. Any conflict goes at the divide, and Gets at least then goes by the note's time.
- **She can rest through the handover.** No conflict or chime says that the note has to be given.
- **A change of berth forgets the old bed,** even if it has been slept in.
- **A berth that's used twice keeps its ticks.** If she types a new passenger over one who was seen off, they count as seen off, and get no knock, call or conflict. She has to remove the first.
- **A night that's set up after 06:00 is dated that evening,** unless she changes it.
- **A change of the clocks, or of the phone's time zone, can cut a notice by that hour.** Nothing shows until the clock has jumped.
- **Undo goes back 50 steps.** After that it still says that it has undone a change, and hasn't.
- **The times in a saved night aren't checked,** so one that's edited by hand can make the page panic.
- **On a full train that's hours behind, Done or a change can take a few seconds.**

## The code

site/src/rules has the rules, with no vars or views. Start at `plan` in round.stet, which works out the rest of the night afresh each time.

| File in site/src/rules | What it has |
|-|-|
| night, timetable, passenger | All that she has entered |
| jobs, sharing | What's owed, by when, and who has it |
| ordering | The order of her round. Its first comment says what happens when time is short |
| note | The note's order and timing, and the changes that it refuses |
| conflicts | The promises that the round can't keep |
| watch | What Done remembers |
| good_order, replanning | Specs and models that only the proofs use |

site/src/desk.stet has the state, and every change goes through it. site/src/views has the views, with their styles beside them. Tests are beside what they test, and those that cross several views are in site/src. They share rules/helpers.tests, rules/routes.tests and page_steps.tests.

The page uses Stet's look, dialogs, tabs, toasts, icons, data tables and undo. It leaves extra/data_table out of the round and the car plans, which are a timeline and a floor plan. It leaves extra/sortable, since the order is worked out and not chosen, widgets/combobox, since a phone's own picker is quicker for a dozen stops, and widgets/relative_time, which can't follow the practice clock.
