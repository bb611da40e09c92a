# Reviews

## 2027-01-08, of 7c4fe8f

Two small bugs, both at the edge of the board. No wrong verdict, count, question or kept truck was found.

Call A is a dead battery, open sky, pavement. Call B is a dead battery, 6 ft basement, pavement. Call C is a breakdown, motorhome, open sky, pavement, wheels roll, 2 riders.

### Bugs, worst first

**1. Back carries one caller's number onto another caller's call.**

- Input: Send Zip on B and Duchess on C. Hold C as 555-0101. Give B's answers for a new caller, and type 555-0202 as the number to call back. Press "Reopen" on 555-0101, and type 555-0101 for it again. Press Back, which returns to B, and then "Put on hold".
- Right answer: After Back, the field has B's own 555-0202, or is empty. A number belongs to the call that it was typed for, which is why "Reopen" empties the field on the way there.
- What it did: The field still had 555-0101, and the dead battery went on hold under the motorhome's number, with no warning. 555-0202 was nowhere, so that caller can't be called back.

**2. "Reopen" on a held call, in a tab that's out of date, takes off the job that it has become.**

- Input: B is on hold as 555-0101, with Zip kept for it. Another tab presses "Send Zip to 555-0101". Before this tab hears of that, press "Reopen" on the held call.
- Right answer: It's refused with a notice, and Zip stays out. README.md says that a press is refused "if another tab got there first".
- What it did: There was no notice. The job went, the line read "Zip's job for 555-0101 was reopened.", and the page recommended Zip, which is on the road. "Undo" is offered.
- This will be rare. It was seen by saving the other tab's board unheard, as the page tests do with `is_heard: false`. Real tabs caught up within 4 ms, and also after being frozen or returned to.

### For the owner to decide

Each of these follows README.md, was tried, and could hurt someone.

- **A wrong "is back" that's noticed a call later may be past undoing.** Send Zip, press "Zip is back" by mistake, and take call A. Zip is the nearest, so it's recommended. Once it's sent, "Undo" is disabled. Reopening the newer job replaces the line, so the first job's answers are gone for good.
- **The next removal loses a reopened caller's number.** Press "Reopen" on 555-0101, and then a rightful "Zip is back". The number is now nowhere on the page, though that call is still on the desk.
- **A caller who can't find out an answer can be left with nothing.** Take a breakdown, car, 6 ft basement, pavement, wheels roll, 1 rider, and "Not sure" for the driven wheels. Limbo is a maybe, so the page only asks again, and offers no push. With a push, six trucks would be certain.
- **"Undo" can list a caller twice.** Reopen 555-0101, hold it again, and press "Undo". It's on hold twice, and each may get a truck.
- **"Undo" can take back a promise.** After "Zip is back", a held call reads "I'm sending Zip". "Undo" returns it to "Waiting for a truck.", with no reminder that the caller may have been told.
- **A board can be lost without a word.** A save whose line alone names an unknown truck opened empty, without its good job and held call, and with no notice. Two tabs that sent trucks at the same instant lost one job, also with no notice.
- **The ceiling's choices,** which the owner has already kept. A 9 ft roof over mud counts as 8 ft, so the call is passed on though Mudlark would fit. Limbo, at 5 ft 10 in, is certain when the ceiling is "Not sure".

### What was tried

All of this was on the built site, in Chromium, and found nothing else.

- 2,160 random calls, with random boards, against a separate brute-force model: the groups and their order, every count, what a maybe depends on, the prompt, the recommendation, the hold, the taxi and the push.
- 463 random moves in two tabs, with reloads, against a model of the board: sending, holding, ending, reopening, "Undo" and "Dismiss".
- Double clicks and double taps on some twenty controls, Enter held down, Escape twice, and a call by keyboard. Only practice's "Skip" acted twice, which is harmless.
- Odd numbers to call back (40 and 41 emoji, quotes, markup, control characters and half a surrogate pair), and damaged, repeated and reordered words in a link.
- Full storage, which gets a notice, and 2,000 held calls, where a press takes 0.4 s.
- A good call for each of the six practice callers, a lucky one and a wasted trip, and pictures at 1400 and 320 pixels wide.

## 2027-01-08, of 5e682de

A second look, at what the review above left out. Two more bugs: one in everyday use, and one that needs a failed save. Calls A, B and C are as above. The code hasn't changed since that review, so its two bugs are still open.

### Bugs, worst first

**1. "Copy" beside the hold's sentence also puts the call on hold.**

- Input: Send Zip on B, and give B's answers again. Type 555-01, the first part of a number to call back. Press "Copy" beside "The trucks that can do this are all busy."
- Right answer: The sentence is copied, and nothing else happens, as with every other "Copy". Only "Put on hold", or Enter in the field, holds a call.
- What it did: The call went on hold as 555-01, and the desk was cleared for a new call. The only notice was "Copied." That caller can't be called back, and a truck will be kept for them.
- With the field empty, "Copy" brings up the error "Enter a number to call back."
- It goes the other way too. With 555-0102 on the clipboard and in the field, Enter held the call, and also replaced the clipboard with the hold's sentence. Clicking "Put on hold" leaves the clipboard alone.

**2. After one failed save, a tab can stop saving for good, and send a truck that's out.**

- Input: Open two tabs, with the site's storage full. In the first, send Zip on A, and dismiss "Your changes couldn't be saved on this device." Free the storage. In the second tab, send Duchess on C. In the first, give C's answers and send Duchess. Then hold B there as 555-0101, and reload.
- Right answer: The first tab shows Duchess as out, or refuses to send it. README.md says that a truck is never sent while it's out, that a press is checked against the newest saved board, and that "If a save fails, the page says so." The held call is saved, or the page says that it wasn't.
- What it did: The first tab recommended Duchess and sent it, so each tab had it out for a different caller. That job and the held call were listed but never saved, though there was room, and neither tab showed a notice. After the reload the board had only the second tab's job, and 555-0101 was gone.
- This will be rare, since the board is small and something else at the same origin has to fill the storage. With one tab, saving starts again once there's room, and nothing is lost.

### For the owner to decide

Each of these was tried, and none breaks a written rule.

- **A wrong "is back" wipes a number that's being typed.** With Zip out and B on the desk, type a number, and press "Zip is back" and then "Undo". The field comes back empty. So it does after picking "Open sky" by mistake and changing back.
- **A job can say "Pushed into the open" when nobody was asked to push.** Take the taxi and the push for a broken-down SUV in a 6 ft basement, correct the ceiling to 7 ft, and send Dolly. Its sentence rightly asks for no push, but its card on the board still lists one, so a driver could be told to look outside.
- **The built page is blank if it's opened as a file,** with no word of why. It has to be served, which "It has no server" in README.md may not suggest.

### What was tried

All of this was on the built site, in Chromium, and found nothing else.

- 2,500 opened trucks on random calls, against a separate brute-force model: the verdict, each limit's mark and answer, the blamed answers, the excuses, the things to find out, the minutes, the taxi and the push, the Send button, and the picture's riders and clearance line.
- 840 practice debriefs, with every caller and truck and random mishearings, against the same model.
- "Copy" in the prompt and on a held call, read back from the clipboard, and its notice over an opened truck on a phone.
- Back after answering by keyboard, Back from another page, an arrow key held for 300 choices, a click straight after Escape, and Enter twice on nine buttons.
- Blocked storage, which gets a notice, plain HTTP, and serving the site from a folder.
- Dark mode, forced colors, six widths from 360 to 1920 pixels, and large text. With 24-pixel text in a 400-pixel window, an opened truck scrolls sideways a little.
