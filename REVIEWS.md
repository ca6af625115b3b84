# Reviews

These describe the page as it was then. Bugs 1 to 3 and the owner's cases 2, 4 and 8 have since been fixed. Case 5 is now a rule, and the rest are under "Limits" in README.md.

## 9 January 2027, after Wake at (c22ee1b)

There are two bugs. The cases use the ticket's stops and settings: Mainz 03:40 (12 minutes of slack), Aach 05:40 (4), Basel 07:40 (8), Bern 08:15 (car 2, 4) and Zürich 08:45 (car 1, 6). She stays with car 1, with 5 minutes to spare. Unless a case says otherwise, she has no rest or colleague, the train is on time, and each passenger has a lower bunk, 30 minutes of notice and no breakfast.

### Bugs

**1. If she types a delay and then taps Done, the wrong passenger can be recorded as woken, with no question.**

- **Input.** Ben is in 1/1 for Basel, with 70 minutes of notice. Zoe is in 1/2 for Zürich, with Wake at 06:35. At 06:25 the next visit is "Wake Ben". She wakes him, and types 30 in "How late is the train now?" without pressing Enter. The button still says "Done at 1/1", and she taps it.
- **The right answer.** Ben's knock is ticked, or she's asked, or nothing is ticked. Zoe keeps her knock. SPEC.md gives every passenger their notice or a conflict, and says that a new delay never schedules a second wake-up. README.md says that Done asks before it ticks a job that has taken the next visit's place.
- **What it did.** It entered the delay, and recorded **Zoe** as woken at 06:25. She's asleep, with no knock left and no conflict. Ben, who's awake, has another knock at 06:46. No question or message appeared.
- **It doesn't need Wake at.** Give Ben 60 minutes of notice, and Zoe 122 and no time. At 06:34, type 15 and tap "Done at 1/1". Zoe is recorded as woken, and Ben has a knock at 06:41. It also happened with a delay that shrank from 60 to 0.
- **Seen** in page tests in Chromium, by mouse and by touch, and in the built site at a phone's size.

**2. A New night dialog that was left open wipes the night that another tab has set up since.**

- **Input.** Her own night has one passenger. In tab A she presses New night, and leaves the dialog open. In tab B she starts a new night, names the train "NJ 471" and boards Ann. She goes back to A, and presses Save.
- **The right answer.** Nothing is saved, and she's told. README.md has the rule: "A dialog saves nothing, and says so, if another tab has changed what it's about since it opened."
- **What it did.** It replaced B's night in both tabs, so Ann and the train's details were gone. The dialog's warning read "This clears the delay and 1 passenger" both before and after B's work, and nothing said that the night had changed. Undo is then offered in A alone. "Set up my own night" does the same.

### For the owner to decide

README.md allows each of these, and each could hurt a passenger. I saw them all on the page.

1. **A busy stop wakes someone with a time long before it.** Zoe, for Zürich, asks for 06:30. If 24 others want breakfast before Basel, her knock is at 05:13, ahead of them all. With 40 it's at 03:37. Nothing warns of it. The limit on early knocks was accepted before there were times.
2. **Changing a time after the divide can leave a sleeper with nobody to wake them.** She has a colleague. Walter, in 2/3 for Bern with 20 minutes of notice, asks for 07:30, and she misses him. The note that she hands over has only his bedding. At 07:45 he's a conflict. If she now clears his time, the conflict goes and the page says "The round is done". His knock is in a note that her colleague hasn't seen.
3. **The note can ask for a knock before her colleague is there.** Walter asks for 07:42, and at 03:00 she enters 24. The train is expected to divide at 08:04, but the note says "Wake by 07:42", and so does Who's woken when. He isn't in her round, and nothing is marked late. If he has 33 minutes of notice and no time, there's a conflict ("may get only 30"). But it goes at 08:05, and Gets at least then says 33.
4. **Missed times go ahead of someone's notice.** She rests until 05:05. Six people for Zürich, in 1/2 to 1/7, ask for 05:00, and Ann is in 1/1 for Aach. The six go first, and Ann gets 22 minutes, with a conflict. If Ann went first, she'd get 34.
5. **A time that's too late for the notice isn't kept,** though the ticket says that the knock is due then. This is README.md's open question.
6. **A berth that's used twice in a night can lose its second knock.** Max is seen off at Mainz. If she types the next passenger over him, and unticks Already awake, that passenger still counts as seen off. They get no knock, call or conflict, and the form doesn't say so. She has to remove Max first.

### What else I tried, and found nothing wrong with

- 150 generated nights, part played, with times, rests, colleagues and delays. In Chromium, the times, names, late marks and numbers of conflicts were those of the plan.
- 6,000 such nights in the planner. None panicked, or had a tray or bedding ahead of a late knock or move. One had more conflicts than it would without its trays and bedding, which README.md allows.
- Double taps on Seen off, odd text for the delay and the notice, dates far off, and full storage, which the page reports.
- Done on a full train that's hours behind, with overdue times. It took 3 to 4 seconds.
- Five sessions of random clicks and typing, with no panic. The fifth stopped when "On time" moved from under a click, just after a delay was typed.

## 9 January 2027, a second look (c1b23a5)

The code hasn't changed, so the bugs above are still open. There are three more. The stops and settings are the same as above, and I saw each case in the built site, in Chromium at a phone's size, on her own night.

### Bugs

**3. If she ticks a bed just before Done, a sleeper can be recorded as woken, with no question.**

- **Input.** "Strip beds after people leave" is on. Al, in 1/1 upper, was seen off at Mainz. Ann, in 1/1 lower for Basel, was woken at 06:50 and has a breakfast. Bo is in 1/2 for Basel, with 25 minutes of notice. At 07:08 the next visit is "Tray for Ann". She takes it in, and strips Al's bed while she's there. At 07:12, when Bo's knock has just taken the tray's place, she ticks Al's bed under Beds to strip, and taps Done.
- **The right answer.** She's asked "Is this what you did at 1/2?", as she is if she leaves the bed's tick out. README.md says that Done asks when another job has become the next while she's at a door.
- **What it did.** It recorded **Bo** as woken at 07:12, and asked nothing. He's asleep, with no knock left and no conflict. Ann's tray is still in the round, to be served a second time.
- **It happens at a call too.** Ann is awake and leaves at Aach, and Bo has Wake at 05:47. At 05:40 the call is next. At 05:43 she ticks Al's bed and taps Done. Bo is recorded as woken, and Ann isn't seen off.
- Unlike bug 1, no delay is entered.

**4. Slack that the train has just used is counted again, which gives a false conflict.**

- **Input.** Max is in 1/1 for Mainz. At 01:00 she enters 30, so Mainz is at 03:58 at the earliest, and his knock is at 03:22. The train makes up the leg's 12 minutes, and at 03:20 she enters 18.
- **The right answer.** No conflict, since the train still can't be there before 03:58. README.md says that only the slack that's still ahead counts, and that a shrinking delay causes a conflict when it shrinks "by more than the timetable allowed". This one shrank by just what was allowed.
- **What it did.** It moved Mainz and its call to 03:46, which takes 24 minutes off a leg that has 12. Max's knock became "5 min late", with the conflict "may get only 25".
- If she wakes him on time at 03:23, and enters 18 at 03:25, the conflict is "may have had only 23", though he has 35. Entering 24 at 03:30 gives one too. The mistake is on the safe side, but it comes from keeping the delay up to date, as she's told to.

**5. After 50 steps, Undo says that it has undone a change, and hasn't.** This one is small.

- **Input.** Press +5 55 times, and then Undo 53 times.
- **The right answer.** Undo is disabled once it can go no further back, or says so.
- **What it did.** From the 51st press the delay stayed at 25, while the button stayed enabled and the page said "Undid the delay of 25 min."

### For the owner to decide

README.md allows these or is silent, and each could hurt a passenger. I saw them all on the page.

7. **She can rest through the handover.** She has a colleague and rests until 08:00. Walter is in 2/3 for Bern, with 20 minutes of notice, so his knock is in the note. There's no conflict, and no errand to ring the chime at 07:40, when the note has to be handed over. At 08:00 he's counted as gone.
8. **A berth is still offered in the car that has left.** She has a colleague, and has missed Tom, who's asleep in 1/6 for Bern. At 07:45 the page still offers "Move them to 2/1 lower". One tap clears his conflicts, counts him as gone, and says "The round is done".
9. **A delay that's typed but not entered looks as if it counts.** With the delay at 60, she types 0 at 04:30 and touches nothing else. At 05:30 the field says 0, the header says "60 min late", and the knock for Ann, who leaves at Aach, is still at 05:48, after her stop. Her next tap enters it, and Ann gets 9 minutes.
10. **A change of the clocks cuts notice with no early warning.** On the night of 27 March 2027 in Berlin, Max leaves at 03:10. At 01:59 his knock is "In 35 min". A minute later it's 03:00, and he gets 9. A phone that changes its time zone at a border moves the clock in the same way. README.md names the first gap, but not the second.
11. **Slack that's guessed high, as the form advises, can put calls in the wrong order.** Baden is at 07:30 (0) and Basel at 07:40 (15), and at 06:00 she enters 30. At 08:00, with the train at Baden, the next call is Basel's. Done sees off Basel's passenger with no question.
12. **A tick forgets the walk, and can clear a true conflict.** She rests until 05:08. Ann, in 1/1 with 31 minutes of notice, and Cy, in 2/1, leave at Aach. Cy "may get only 28". When she ticks Ann at 05:09, that conflict goes and the page promises him 30. He gets 28.

### What else I tried

- **112,000 generated nights of up to about 45 passengers, followed to the minute** with no rest, colleague or delay. None had a conflict or left a job undone. In about 1 in 100, a tray or bedding that was planned in time became late along the way. In the two that I played on the page, it was by 1 minute.
- 600 more with delays and colleagues, in which she entered the delay only at calls. None of her own jobs had a conflict, and each night read back as it was saved.
- Killing the browser just after a tick and a delay, and then opening the page with its server stopped. Nothing was lost.
- A second tap on Done, 0.15 to 1.5 seconds after the first, on a full train with the processor slowed six times. It never ticked a second visit or answered a question.
- Full trains with 12 to 60 stops, hours behind. Done took at most 1.2 seconds.
- Delays such as "1.30", "1,30" and "٣٠" in German, Arabic and English browsers, the search and sorting in Who's woken when, and the forms on small screens. Nothing was wrong.
