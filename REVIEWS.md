# Reviews

## 9 January 2027, after Wake at (c22ee1b)

There are two bugs. The cases use the ticket's stops and settings: Mainz 03:40 (12 minutes of slack), Aach 05:40 (4), Basel 07:40 (8), Bern 08:15 (car 2, 4) and Zürich 08:45 (car 1, 6). She stays with car 1, with 5 minutes to spare. Unless a case says otherwise, she has no rest or colleague, the train is on time, and each passenger has a lower bunk, 30 minutes of notice and no breakfast.

### Bugs

**1. If she types a delay and then taps Done, the wrong passenger can be recorded as woken, with no question.**

- **Input.** Ben is in 1/1 for Basel, with 70 minutes of notice. Zoe is in 1/2 for Zürich, with Wake at 06:35. At 06:25 the next visit is "Wake Ben". She wakes him, and types 30 in "How late is the train now?" without pressing Enter. The button still says "Done at 1/1", and she taps it.
- **The right answer.** Ben's knock is ticked, or she's asked, or nothing is ticked. Zoe keeps her knock. SPEC.md gives every passenger their notice or a conflict, and says that a new delay never schedules a second wake-up. README.md says that Done asks before it ticks a job that has taken the next visit's place.
- **What it did.** It entered the delay, and recorded **Zoe** as woken at 06:25. She's asleep, with no knock left and no conflict. Ben, who's awake, has another knock at 06:46. No question or message appeared.
- **It doesn't need Wake at.** Give Ben 60 minutes of notice, and Zoe 122 and no time. At 06:34, type 15 and tap "Done at 1/1". Zoe is recorded as woken, and Ben has a knock at 06:41. It also happened with a delay that shrank from 60 to 0.
- **Seen** in page tests in Chromium, by mouse and by touch, and in the built site at a phone's size.

**2. A New night dialog that was left open wipes the night that another tab has set up since.**

- **Input.** Her own night has one passenger. In tab A she presses New night, and leaves the dialog open. In tab B she starts a new night, names the train "NJ 471" and boards Ann. She goes back to A, and presses Save.
- **The right answer.** Nothing is saved, and she's told. README.md has the rule: "A dialog saves nothing, and says so, if another tab has changed what it's about since it opened."
- **What it did.** It replaced B's night in both tabs, so Ann and the train's details were gone. The dialog's warning read "This clears the delay and 1 passenger" both before and after B's work, and nothing said that the night had changed. Undo is then offered in A alone. "Set up my own night" does the same.

### For the owner to decide

README.md allows each of these, and each could hurt a passenger. I saw them all on the page.

1. **A busy stop wakes someone with a time long before it.** Zoe, for Zürich, asks for 06:30. If 24 others want breakfast before Basel, her knock is at 05:13, ahead of them all. With 40 it's at 03:37. Nothing warns of it. The limit on early knocks was accepted before there were times.
2. **Changing a time after the divide can leave a sleeper with nobody to wake them.** She has a colleague. Walter, in 2/3 for Bern with 20 minutes of notice, asks for 07:30, and she misses him. The note that she hands over has only his bedding. At 07:45 he's a conflict. If she now clears his time, the conflict goes and the page says "The round is done". His knock is in a note that her colleague hasn't seen.
3. **The note can ask for a knock before her colleague is there.** Walter asks for 07:42, and at 03:00 she enters 24. The train is expected to divide at 08:04, but the note says "Wake by 07:42", and so does Who's woken when. He isn't in her round, and nothing is marked late. If he has 33 minutes of notice and no time, there's a conflict ("may get only 30"). But it goes at 08:05, and Gets at least then says 33.
4. **Missed times go ahead of someone's notice.** She rests until 05:05. Six people for Zürich, in 1/2 to 1/7, ask for 05:00, and Ann is in 1/1 for Aach. The six go first, and Ann gets 22 minutes, with a conflict. If Ann went first, she'd get 34.
5. **A time that's too late for the notice isn't kept,** though the ticket says that the knock is due then. This is README.md's open question.
6. **A berth that's used twice in a night can lose its second knock.** Max is seen off at Mainz. If she types the next passenger over him, and unticks Already awake, that passenger still counts as seen off. They get no knock, call or conflict, and the form doesn't say so. She has to remove Max first.

### What else I tried, and found nothing wrong with

- 150 generated nights, part played, with times, rests, colleagues and delays. In Chromium, the times, names, late marks and numbers of conflicts were those of the plan.
- 6,000 such nights in the planner. None panicked, or had a tray or bedding ahead of a late knock or move. One had more conflicts than it would without its trays and bedding, which README.md allows.
- Double taps on Seen off, odd text for the delay and the notice, dates far off, and full storage, which the page reports.
- Done on a full train that's hours behind, with overdue times. It took 3 to 4 seconds.
- Five sessions of random clicks and typing, with no panic. The fifth stopped when "On time" moved from under a click, just after a delay was typed.
