# Reviews

## 2027-01-08, of 7c4fe8f

Two small bugs, both at the edge of the board. No wrong verdict, count, question or kept truck was found.

Call A is a dead battery, open sky, pavement. Call B is a dead battery, 6 ft basement, pavement. Call C is a breakdown, motorhome, open sky, pavement, wheels roll, 2 riders.

### Bugs, worst first

**1. Back carries one caller's number onto another caller's call.**

- Input: Send Zip on B and Duchess on C. Hold C as 555-0101. Give B's answers for a new caller, and type 555-0202 as the number to call back. Press "Reopen" on 555-0101, and type 555-0101 for it again. Press Back, which returns to B, and then "Put on hold".
- Right answer: After Back, the field has B's own 555-0202, or is empty. A number belongs to the call that it was typed for, which is why "Reopen" empties the field on the way there.
- What it did: The field still had 555-0101, and the dead battery went on hold under the motorhome's number, with no warning. 555-0202 was nowhere, so that caller can't be called back.

**2. "Reopen" on a held call, in a tab that's out of date, takes off the job that it has become.**

- Input: B is on hold as 555-0101, with Zip kept for it. Another tab presses "Send Zip to 555-0101". Before this tab hears of that, press "Reopen" on the held call.
- Right answer: It's refused with a notice, and Zip stays out. README.md says that a press is refused "if another tab got there first".
- What it did: There was no notice. The job went, the line read "Zip's job for 555-0101 was reopened.", and the page recommended Zip, which is on the road. "Undo" is offered.
- This will be rare. It was seen by saving the other tab's board unheard, as the page tests do with `is_heard: false`. Real tabs caught up within 4 ms, and also after being frozen or returned to.

### For the owner to decide

Each of these follows README.md, was tried, and could hurt someone.

- **A wrong "is back" that's noticed a call later may be past undoing.** Send Zip, press "Zip is back" by mistake, and take call A. Zip is the nearest, so it's recommended. Once it's sent, "Undo" is disabled. Reopening the newer job replaces the line, so the first job's answers are gone for good.
- **The next removal loses a reopened caller's number.** Press "Reopen" on 555-0101, and then a rightful "Zip is back". The number is now nowhere on the page, though that call is still on the desk.
- **A caller who can't find out an answer can be left with nothing.** Take a breakdown, car, 6 ft basement, pavement, wheels roll, 1 rider, and "Not sure" for the driven wheels. Limbo is a maybe, so the page only asks again, and offers no push. With a push, six trucks would be certain.
- **"Undo" can list a caller twice.** Reopen 555-0101, hold it again, and press "Undo". It's on hold twice, and each may get a truck.
- **"Undo" can take back a promise.** After "Zip is back", a held call reads "I'm sending Zip". "Undo" returns it to "Waiting for a truck.", with no reminder that the caller may have been told.
- **A board can be lost without a word.** A save whose line alone names an unknown truck opened empty, without its good job and held call, and with no notice. Two tabs that sent trucks at the same instant lost one job, also with no notice.
- **The ceiling's choices,** which the owner has already kept. A 9 ft roof over mud counts as 8 ft, so the call is passed on though Mudlark would fit. Limbo, at 5 ft 10 in, is certain when the ceiling is "Not sure".

### What was tried

All of this was on the built site, in Chromium, and found nothing else.

- 2,160 random calls, with random boards, against a separate brute-force model: the groups and their order, every count, what a maybe depends on, the prompt, the recommendation, the hold, the taxi and the push.
- 463 random moves in two tabs, with reloads, against a model of the board: sending, holding, ending, reopening, "Undo" and "Dismiss".
- Double clicks and double taps on some twenty controls, Enter held down, Escape twice, and a call by keyboard. Only practice's "Skip" acted twice, which is harmless.
- Odd numbers to call back (40 and 41 emoji, quotes, markup, control characters and half a surrogate pair), and damaged, repeated and reordered words in a link.
- Full storage, which gets a notice, and 2,000 held calls, where a press takes 0.4 s.
- A good call for each of the six practice callers, a lucky one and a wasted trip, and pictures at 1400 and 320 pixels wide.
