# Which Truck to Send

A catalog of fourteen invented tow trucks and service vans, for new roadside dispatchers. Pick what a stranded caller tells you, or "Not sure", and the fleet sorts into **will work**, **might work** and **ruled out**.

- The yellow card has the most useful question to ask next. You can also answer the questions in any order.
- The three numbers beside a choice are the sizes that the three groups will have if you pick it.
- Open a truck to see it beside the caller's ceiling, with its gear, its limits and a sentence to read out.
- **The board** lists the trucks that you've sent, and the callers who are on hold for one. "Undo" takes back the last "is back" or "Reopen". The board is kept in the browser, and never in a link.
- **Practice** has six callers who answer in their own words. Send each a truck, and see what the driver finds.
- The call is kept in the address. Back undoes an answer, and a link hands the call to someone else.

It's written in Stet, whose pages are experimental, and it has only been tried in Chromium. It has no server. These commands need Node 22.15 or later, and the tests need Chromium.

    stet run --watch    # serves the page, and prints its address
    stet test           # runs the tests
    stet prove          # proves the claims
    stet release        # writes the site to site/dist

## Questions for the owner

- **What should "Undo" do once the job's truck has gone out on another job?** Putting the job back would have the truck out twice, and Undo may take no other job off. So the line stays, says why, and has Undo disabled. Ending or reopening the newer job replaces the line, so the older one can't be got back.
- **Should "Undo" put a job back if its truck has since been kept for a held caller?** It does, and that caller gets the next best truck or waits again. Undo says that the truck never came back, so it doesn't count as sending it.

## How it decides

The brief left these to the builder. They're simplified for teaching, and aren't advice for a real tow.

- A truck has to **get there** (ceiling, ground). Then it has to either **fix the trouble**, or **tow the vehicle** (its kind, whether it rolls, its driven wheels, its riders). So four riders don't rule out a van that only has to give a jump start, and a truck that both fixes and tows is excluded from the job only by an answer against each.
- A flat, with or without a spare, is fixed on the spot only on a car or an SUV. A motorcycle or a motorhome with a flat needs a tow. The other repairs suit any vehicle.
- A truck whose jack is no good for the vehicle blames the vehicle, unless the trouble is known not to be a flat. It blames the flat too if it could have fixed something else. So Jimmy blames both, and Donut, which only does tires, blames just the vehicle.
- A truck has to be lower than the ceiling. For a height between two choices, the page says to pick the lower.
- How many maybes a question settles depends on its answer, so "the most" means the most on average over its choices. A tie goes to the question that more maybes depend on, and then to the earlier one.
- A question that got "Not sure" comes up again only when nothing else is worth asking and no free truck is certain.
- Among the free trucks that are certain, the page recommends one that's sure to fix the trouble on the spot, and then the nearest.
- When every truck is ruled out, the page offers a taxi or a push into the open, if that would put a truck back in the running, or both if neither would alone. A push needs wheels that are known to roll, a vehicle that's known not to be a motorhome, and ground that's known not to be mud, sand or snow. Until then, the page asks.
- A taxi or a push is shown beside the caller's answers, goes with the link, and can be called off. A push lapses as soon as the answers no longer allow it, and the ceiling then counts again.
- What's read for a certain truck goes on to ask for the push, if that truck wouldn't be certain without it, and then to tell of any taxi. What's read for any other truck mentions neither.

## The board

These must always hold:

- Only a truck that will work is sent, and never while it's out or kept for another caller.
- A held caller is never without a truck while one that will work for them is free, or is kept for a later caller.
- The board changes no verdict, reason or count.
- What Undo puts back has the same truck, answers, taxi, push and number that it had.
- Undo takes no other job or held call off the board, and leaves them in their order.

And these are its rules:

- **Sending.** A free truck that will work has a button beside its sentence, which lists the job and starts a new call. "Zip is back" ends the job.
- **A truck is busy** if it's out or kept for a held call. It's marked, follows the free trucks in its group, and is never recommended or promised to the caller on the desk.
- **The prompt** asks about every maybe, busy or not. With nothing left to ask, it does the first of these that applies:
  1. If a free truck will work, it recommends the best.
  2. If a free truck might work, it revisits the "Not sure" that does most for the free trucks.
  3. If a busy truck will work, it offers any taxi or push that would put a free truck in the running, and never says to pass the call on.
  4. Otherwise it goes by the whole fleet, as if the board were empty.
- Every number in the prompt covers the whole fleet, even a revisited question's "Settles 1 of 2 maybes".
- **Holding** is offered exactly when some truck will work and all such trucks are busy. It takes a number to call back, which is any text of 1 to 40 characters (Unicode code points) once trimmed. Two held calls may have the same number.
- Oldest first, each held call has kept for it the best truck that will work and that's neither out nor kept for an older one. That's worked out afresh whenever the board changes, so a kept truck can give way to a better one. Sending it leaves the call on the desk alone.
- **Reopen** takes a job or a held call off the board, and puts its answers, taxi and push on the desk. It drops the number and the place in line. Back returns to the call that it replaced, and doesn't change the board.
- **The line** at the top of the board says what the last "is back" or "Reopen" took off, with its number if it had one. It's part of the board, and shows even when both lists are empty. It stays until "Undo" or "Dismiss" is pressed, or the next "is back" or "Reopen" replaces it.
- **Undo** puts that job or held call back, after those in its list that were listed before it, and ahead of the rest. It's refused only for a job whose truck is out again. Neither it nor "Dismiss" touches the call on the desk.
- The board is the same in every tab. A press is checked against the newest saved board, and is refused with a notice if another tab got there first.
- A saved board counts as empty if any of it can't be read, or if it has a truck out twice or on a job that it isn't certain for. That includes its line, which has to be about something that could have come off it.
- **Practice** treats every truck as free, and neither shows nor changes the board. Its Send buttons lead to the debrief.

## Limits

- There's no ceiling choice below 6 ft, so the four lowest trucks can be certain with the ceiling unknown.
- A push needs firm ground all the way. The ground is the worst stretch between the road and the vehicle, so even a paved garage gets no push if it's up a snowy drive.
- Picking the lower choice can rule out a truck that would just fit. A 9 ft roof counts as 8 ft, which stops Pancake and Mudlark.
- There's no clock, so a truck's minutes are the same however lately it came back.
- A browser has no lock on its storage. If two tabs change the board within a few milliseconds, one change can be lost, and so can the last minute's if the browser is killed. If a save fails, the page says so.

## What's proved

These hold for any fleet and any set of answers, with or without a taxi or a push. "Can help" is defined in site/src/rules/roadside.stet, apart from the code that gives the verdicts.

**Verdicts and reasons**

- **A truck is never certain while an unknown answer could rule it out.** It's certain exactly when it can help however the unknowns turn out, and ruled out exactly when it can't however they turn out. A certain truck clears the ceiling, and unless it fixes the trouble, it has a seat for every rider and can take the weight. One that's certain for a flat on a motorcycle or a motorhome can tow it.
- Answering an open question only ever settles maybes, and saying "Not sure" to one changes no verdict.
- **Every excluded truck has an answer to blame.** Each blamed answer is one that the caller gave, that's outside the truck's limits (alone, or as a flat on a motorcycle or a motorhome) and that can matter to that truck. Together they'd exclude it whatever else was said. This supposes that the truck isn't excluded before any answer, which a test checks for all fourteen. That every broken limit is listed, where one would be enough, is only tested.
- A maybe depends on an unknown exactly when that one answer could make the difference, for some way that the others might turn out.

**Counts and order**

- **The count for a choice is the size of the group that picking it gives,** and each group holds just the trucks with its verdict. Every call reads back whole from the text that's written for its address.
- In each group, the free trucks come before the busy ones. Within each part, those that are sure to fix the trouble come first, and then the nearest. A truck is recommended whenever a free one is certain, and no free, certain truck beats it in that order.

**What to ask**

- The suggested question is unanswered, and no other unanswered one settles more maybes on average, or wins either tie-break. The same holds for the question to revisit, among those that got "Not sure".
- What an answer settles is the drop from the present number of maybes to the count beside that choice. The maybes that wait on a question are those that depend on it, as above.
- The asking stops only when no maybe depends on an unanswered question. The prompt then follows the four rules under "The board", so a "Not sure" comes up again only if no free truck is certain. A call is at a dead end exactly when every truck is ruled out.

**What's promised**

- A free truck's sentence begins "I'm sending" exactly when the truck is certain. It then names that truck, and ends with a job that it will do however the unknowns turn out: the right repair, or a tow that it can make, with the right number of seats if it mentions them. It promises a tire change only to a caller who said car or SUV. It hedges with "fix it or else" exactly when the fix is in doubt. A card's "Fixes it" or "Tows it" is true in the same way.
- **A caller who's promised a truck is told of any push that it needs, and of any taxi that's been called.** They're asked to push exactly when a push is arranged and the trip could be wasted without it. If their answers are true and they do just what they're told, the truck can help. That a maybe or a ruled-out truck comes with no word of either is only tested.
- At a dead end, a taxi or a push is offered exactly when it's sure to be possible and would put a truck back in the running, and the two together when it takes both. The same goes for the free trucks, when only busy ones will work. Taking one changes none of the caller's answers.
- A truck that's certain after a taxi or a push can help, however the unknowns turn out and whichever answers have changed since.
- When there's no way out and nothing to ask about one, no truck could help, even with a taxi, a push or both.
- A practice trip is wasted exactly when the truck can't help. It's a good call exactly when the truck was certain from the answers that were heard right.

**The board**

- **Every job's truck is certain for its call, and no truck is on two jobs.** A truck can be sent from the desk exactly when it's certain, and neither out nor kept. One can be sent to a held call exactly when it's the one that's kept for that call, and the job then has the call's answers and number.
- Each held call has kept for it the best certain truck that's neither out nor kept for an older call, and has none only if there's no such truck. No truck is kept for two calls, or while it's out.
- **A held caller is never without a truck while one that will work for them is free, or is kept for a later caller.**
- A call can be held exactly when some truck is certain and no free one is, and it joins the end of the line.
- Sending, holding, ending and reopening leave every other job and held call as it was, and in its order. A change that's refused changes nothing. Sending and holding also refuse an id that's already on the board, which the page avoids by making random ones.
- Ending or reopening remembers just what it took off, and its place. Sending and holding keep that, and it stays behind the same ones, less any that are sent. Dismissing forgets it, and changes nothing else.
- **Undo puts that job or held call back in that place, with the same truck, answers, taxi, push and number. Every other stays on the board, in its order.** It's refused exactly when it's asked for something other than the last that was taken off, or for a job whose truck is out. Straight after the wrong press it always works, and both lists are as they were.
- To the caller on the desk, a busy truck that's certain is said to be busy, in place of the promise.

The rules for verdicts, reasons and counts aren't given the board. That the page shows the same ones with trucks busy is only tested.

**Where the proofs stop.** Reading a link and choosing the next step always return. The other claims are about what a rule returns, and don't say that it never panics. They take the fleet, the numbers behind each choice and what people can push as given. They don't cover desk.stet, the browser's address, saving the board or anything that's drawn.

## What's only tested

Page tests compare the cards, their order and reasons, every count, the recommendation, the prompt and an opened truck with the proved rules, on 42 calls, eight of them with trucks out and kept. They pick every choice and compare its counts with the cards that appear. They also read back the picture, each truck's drawn height and the practice debrief, and they try Back, reloads, bad links, double clicks, the keyboard, a phone's screen and random presses. In two small windows, each dialog has to open with its heading in sight, and keep the keyboard's focus in sight.

The board is compared with a plain model on random moves, and has to read back once it's saved. Page tests cover its buttons and marks, two tabs, a tab that's out of date, a damaged save, a save from before Undo, practice, and the question's place on a phone. They cover the line's wording, and that "Undo" and "Dismiss" leave the desk alone. They also check that a caller whom a busy truck can help isn't passed on.

Plain tests cover which numbers to call back are taken, the rest of the wording (limits, excuses, the things to find out, which reply a caller gives and what a question would settle), that a ceiling's or a party's label matches its number, that every truck fits under the highest roof on offer, and that every practice caller can be helped.

slow/forgotten_answers.py tests the page tests. At each place where the page reads the call, it plants a bug that forgets one answer, and checks that a test fails. Run it after you change how a view uses the call.

## The code

In site/src, rules/ has the fleet and the rules, with no vars or views. desk.stet has the state, views/ has the page's parts, and art/ has the drawings. The styles are in site/styles. saved/ records how the board is saved, so after a change to the fleet or its verdicts, `stet check` asks whether saved boards will still be read. One won't if a job's truck has gone, or is no longer certain for it, even if that job is only on the line.

It uses Stet's look, icons, dialogs, sheet, toasts and avatar. It leaves out these parts:

- extra/data_table, since the fleet is picture cards in three groups, and a table's filters hide the rows that this page has to explain. The board is cards too, each with a sentence to read, and its order mustn't be changed, which also rules out extra/sortable.
- A toast's Undo button, since the line has to outlast a reload and show in every tab.
- Tabs, since the point is to see trucks move between the groups.
- Tooltips, since the tips and the key to the counts are shown in plain sight.
- Shortcuts, since the choices are ordinary buttons and radio buttons, which have their own keys.
