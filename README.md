# Which Truck to Send

A catalog of fourteen invented tow trucks and service vans, for new roadside dispatchers. Pick what a stranded caller tells you, or "Not sure", and the fleet sorts into **will work**, **might work** and **ruled out**.

- The yellow card has the most useful question to ask next. You can also answer the questions in any order.
- The three numbers beside a choice are the sizes that the three groups will have if you pick it.
- Open a truck to see it beside the caller's ceiling, with its gear, its limits and a sentence to read out.
- **The board** lists the trucks that you've sent, and the callers who are on hold for one. "Undo" takes back the last "is back" or "Reopen". The board is kept in the browser, and never in a link.
- **Practice** has six callers who answer in their own words. Send each a truck, and see what the driver finds.
- The call is kept in the address. Back undoes an answer, and a link hands the call to someone else.

It's written in Stet, whose pages are experimental, and it has only been tried in Chromium. It has no server. These commands need Node 22.15 or later, and the tests need Chromium.

    stet run --watch    # serves the page, and prints its address
    stet test           # runs the tests
    stet prove          # proves the claims
    stet release        # writes the site to site/dist

## How it decides

The brief left these to the builder. They're simplified for teaching, and aren't advice for a real tow.

- A truck has to **get there** (ceiling, ground). Then it has to either **fix the trouble**, or **tow the vehicle** (its kind, whether it rolls, its driven wheels, its riders). So four riders don't rule out a van that only has to give a jump start, and a truck that both fixes and tows is excluded from the job only by an answer against each.
- A flat, with or without a spare, is fixed on the spot only on a car or an SUV. A motorcycle or a motorhome with a flat needs a tow. The other repairs suit any vehicle.
- A truck whose jack is no good for the vehicle blames the vehicle, unless the trouble is known not to be a flat. It blames the flat too if it could have fixed something else. So Jimmy blames both, and Donut, which only does tires, blames just the vehicle.
- A truck has to be lower than the ceiling. For a height between two choices, the page says to pick the lower.
- How many maybes a question settles depends on its answer, so "the most" means the most on average over its choices. A tie goes to the question that more maybes depend on, and then to the earlier one.
- A question that got "Not sure" comes up again only when nothing else is worth asking and no free truck is certain.
- Among the free trucks that are certain, the page recommends one that's sure to fix the trouble on the spot, and then the nearest.
- When every truck is ruled out, the page offers a taxi or a push into the open, if that would put a truck back in the running, or both if neither would alone. A push needs wheels that are known to roll, a vehicle that's known not to be a motorhome, and ground that's known not to be mud, sand or snow. Until then, the page asks.
- Below a question that's revisited, the page offers a taxi if that would make a free truck certain, and a push if that would, or both if it takes both. That push has to be known to be possible, and nothing is asked for it. Practice offers neither.
- A taxi or a push is shown beside the caller's answers, goes with the link, and can be called off. A push lapses as soon as the answers no longer allow it, and the ceiling then counts again.
- What's read for a certain truck goes on to ask for the push, if that truck wouldn't be certain without it, and then to tell of any taxi. What's read for any other truck mentions neither.

## The board

These must always hold:

- Only a truck that will work is sent, and never while it's out or kept for another caller.
- A held caller is never without a truck while one that will work for them is free, or is kept for a later caller.
- A call goes on hold only when the dispatcher asks for that, and only under a number that was typed for it.
- A taxi or a push that's offered beside a revisited question makes a free truck certain, and gives exactly the counts shown.
- The board never looks saved when it isn't.
- The board changes no verdict, reason or count.
- What Undo puts back has the same truck, answers, taxi, push and number that it had.
- Undo takes no other job or held call off the board, and leaves them in their order.

And these are its rules:

- **Sending.** A free truck that will work has a button beside its sentence, which lists the job and starts a new call. "Zip is back" ends the job.
- **A truck is busy** if it's out or kept for a held call. It's marked, follows the free trucks in its group, and is never recommended or promised to the caller on the desk.
- **The prompt** asks about every maybe, busy or not. With nothing left to ask, it does the first of these that applies:
  1. If a free truck will work, it recommends the best.
  2. If a free truck might work, it revisits the "Not sure" that does most for the free trucks.
  3. If a busy truck will work, it offers any taxi or push that would put a free truck in the running, and never says to pass the call on.
  4. Otherwise it goes by the whole fleet, as if the board were empty.
- Every number in the prompt covers the whole fleet, even a revisited question's "Settles 1 of 2 maybes".
- **Holding** is offered exactly when some truck will work and all such trucks are busy. It takes a number to call back, which is any text of 1 to 40 characters (Unicode code points) once trimmed. Two held calls may have the same number. Only "Put on hold", or Enter in the field, holds a call, and neither touches the clipboard.
- A number that's being typed stays through an answer, or a truck that's opened and closed. "Reopen", Back and Forward empty the field, since they may lead to another caller.
- Oldest first, each held call has kept for it the best truck that will work and that's neither out nor kept for an older one. That's worked out afresh whenever the board changes, so a kept truck can give way to a better one. Sending it leaves the call on the desk alone.
- **Reopen** takes a job or a held call off the board, and puts its answers, taxi and push on the desk. It drops the number and the place in line. Back returns to the call that it replaced, and doesn't change the board.
- **The line** at the top of the board says what the last "is back" or "Reopen" took off, with its number if it had one. It's part of the board, and shows even when both lists are empty. It stays until "Undo" or "Dismiss" is pressed, or the next "is back" or "Reopen" replaces it.
- **Undo** puts that job or held call back, after those in its list that were listed before it, and ahead of the rest. It's disabled only for a job whose truck is out again, and the line says why. It does take back a truck that's only kept, and that caller gets the next best or waits again. Neither it nor "Dismiss" touches the call on the desk.
- The board is the same in every tab. A press is checked against the newest saved board, and is refused with a notice if another tab got there first. That includes "Reopen" on a held call that has since been sent its truck.
- **If a save fails,** the board goes on working in that tab, under "The board isn't saved on this device." That stays at the top of the window, in practice too, and can't be dismissed. The first change after there's room saves all of it. The warning also shows if the saved board is damaged while the tab is open.
- If another tab saves after a failed save, this one keeps its lists and its desk, and refuses every press that would change the board, with "Another tab has changed the board. Note what's here, and reload." A reload gives the saved board.
- A saved board counts as empty if any of it can't be read, or if it has a truck out twice or on a job that it isn't certain for. That includes its line, which has to be about something that could have come off it.
- **Practice** treats every truck as free, and neither shows nor changes the board. Its Send buttons lead to the debrief.

## Limits

- There's no ceiling choice below 6 ft, so the four lowest trucks can be certain with the ceiling unknown.
- A push needs firm ground all the way. The ground is the worst stretch between the road and the vehicle, so even a paved garage gets no push if it's up a snowy drive.
- Picking the lower choice can rule out a truck that would just fit. A 9 ft roof counts as 8 ft, which stops Pancake and Mudlark.
- There's no clock, so a truck's minutes are the same however lately it came back.
- The page can't tell whose call an address is, so Back empties the number to call back even when it only undoes an answer.
- A browser has no lock on its storage. If two tabs change the board within a few milliseconds, one change can be lost, and so can the last minute's if the browser is killed.
- Other tabs can't know of changes that aren't saved, so one of them can send a truck that's out in the tab with the warning. Those changes are lost if that tab is reloaded or closed.
- The page has to be served, and doesn't run from a file.
- A job's card lists a push that was arranged, even if its truck needs none and the caller wasn't asked.
- A typed number is lost if the hold's form goes away. A reopened caller's number is lost once the line is replaced.
- "Undo" can list a caller twice, and can take back a truck that a held caller was told of.
- A saved board that can't be read opens empty, with no notice.
- Reopening a call with just the answers that are on the desk adds no step for Back.

## What's proved

These hold for any fleet and any set of answers. A truck is *certain* if it's under "will work", and a *maybe* if it's under "might work". It *can help* if it gets there and then fixes or tows the vehicle, which site/src/rules/roadside.stet defines apart from the code that gives the verdicts.

Three things go for all of them:

- **They're about the rules, and not the screen.** What's drawn, what each button is wired to, the browser's address, whose number is in the field, saving the board and keeping tabs in step are only tested.
- **They know only the page's choices.** No ceiling is 9 ft, or below 6 ft (see "Limits"). They take each truck's size and gear, the numbers behind each choice and what people can push as given.
- **A taxi or a push is taken to happen.** After a taxi there are no riders to seat, and after a push there's no ceiling.

**Verdicts and reasons**

- **A truck is never certain while an unknown answer could rule it out.** It's certain exactly when it can help however the unknowns turn out. It's ruled out exactly when it can't help, however they turn out.
- A certain truck clears the ceiling. Unless it fixes the trouble, it has a seat for every rider and can take the weight. If it's certain for a flat on a motorcycle or a motorhome, it can tow it.
- Answering an open question only ever settles maybes, and saying "Not sure" to one changes no verdict.
- **Every excluded truck has an answer to blame,** unless it's excluded before any answer. A test checks that none of the fourteen is.
- A blamed answer is one that the caller gave, and that can matter to that truck. It breaks one of the truck's limits, alone or as a flat on a motorcycle or a motorhome. The blamed answers would exclude the truck whatever else was said. That every broken limit is listed, where one would be enough, is only tested.
- A maybe depends on an unknown exactly when that one answer could make the difference, for some way that the others might turn out.

**Counts and order**

- **The count for a choice is the size of the group that picking it gives,** and each group holds just the trucks with its verdict.
- A call that's written into a link reads back with the same answers, taxi and push.
- In each group, the free trucks come before the busy ones. Within each part, those that are sure to fix the trouble come first, and then the nearest.
- If any free truck is certain, the first of them in that order is recommended, or one that ties with it.

**What to ask**

- The suggested question is the unanswered one that settles the most maybes on average, with ties broken as under "How it decides". The question to revisit is chosen in the same way, among those that got "Not sure".
- What an answer settles is the number of maybes now, less the number that's shown beside that choice.
- The asking stops only when no maybe depends on an unanswered question. The prompt then picks the right one of its four rules under "The board", so a "Not sure" comes up again only if no free truck is certain. That a caller whom a busy truck can help isn't told to go elsewhere is only tested.
- A call is at a dead end exactly when every truck is ruled out.

**What's promised**

- A free truck's sentence begins "I'm sending" and its name exactly when the truck is certain. If a certain truck is busy, the caller on the desk is told that instead.
- The promised job is one that the truck will do however the unknowns turn out: the right repair, or a tow that it can make. Any number of seats that's mentioned is right. The minutes are only tested.
- A tire change is promised only for a car or an SUV. "Fix it or else" is said exactly when the fix is in doubt. A card's "Fixes it" or "Tows it" is true in the same way.
- **A caller who's promised a truck is told of any push that it needs, and of any taxi that's been called.** They aren't asked for a push that it doesn't need. That a maybe or a ruled-out truck comes with no word of either is only tested.
- If that caller's answers are true, and they do just what they're told, the truck can help. That holds even if answers were changed after the taxi or the push was arranged.

**Taxis, pushes and passing a call on**

- At a dead end, a taxi or a push is offered exactly when it's sure to be possible and would make some truck at least a maybe. The two are offered together when it takes both. The same test is used for the free trucks, when they're all ruled out and a busy one will work.
- **Beside a revisited question, a taxi or a push is offered exactly when it's sure to be possible and would make one of the trucks certain,** and the two together only when it takes both. That the page gives this rule the free trucks, shows the right counts and offers nothing in practice is only tested.
- Taking a taxi or a push changes none of the caller's answers.
- The page says outright to pass a call on only if no truck could help, even with a taxi and a push. That it does say so then is only tested. So is "If they can't find out, pass the call to another company", which is said when a push might still help.

**Practice**

- A trip is wasted exactly when the truck can't help. It's a good call exactly when the truck was certain from the answers that were heard right.

**The board**

- **Every job's truck is certain for its call, and no truck is on two jobs.**
- A truck can be sent from the desk only if it's certain and free. A call can be held only if some truck is certain and no free one is, and it goes after the other held calls. Either is also refused if its random id is already in use. That this check lets a new id through is only tested.
- Each held call has kept for it the best certain truck that's neither out nor kept for an older call, if there is one. No truck is kept for two calls, or while it's out.
- **A held caller is never without a truck while one that will work for them is free, or is kept for a later caller.**
- A held call can be sent the truck that's kept for it, and no other. The job then has the call's answers and number.
- Sending, holding, ending and reopening leave every other job and held call on the board, unchanged and in order. A change that's refused changes nothing.
- "Reopen" on a held call never takes off a job, and "is back" or "Reopen" on a job never takes off a held call. Each is refused exactly when its card is no longer in its own list.
- The line remembers just what "is back" or "Reopen" took off, and which ones were ahead of it. Sending and holding don't lose that. "Dismiss" forgets it, and changes nothing else.
- **Undo puts that job or held call back in its place, with the same truck, answers, taxi, push and number. Every other stays on the board, in its order.** Which trucks are kept for the held calls can change.
- Undo is refused only if the line has changed, or the job's truck is out again. Straight after the wrong press it always works, and both lists are as they were.

The rules for verdicts, reasons and counts aren't given the board. That the page shows the same ones with trucks busy is only tested.

Reading a link and choosing the next step are proved never to crash or hang. For the other rules, what's proved is that any answer they give is right.

## What's only tested

Page tests compare the cards, their order and reasons, every count, the recommendation, the prompt and an opened truck with the proved rules, on 52 calls, 13 of them with trucks out and kept. They pick every choice and compare its counts with the cards that appear. They also read back the picture, each truck's drawn height and the practice debrief, and they try Back, reloads, bad links, double clicks, the keyboard, a phone's screen and random presses. In two small windows, each dialog has to open with its heading in sight, and keep the keyboard's focus in sight.

The board is compared with a plain model on random moves, and has to read back once it's saved. Page tests cover its buttons and marks, two tabs, a tab that's out of date, a damaged save, a save from before Undo, practice, and the question's place on a phone. They cover the line's wording, and that "Undo" and "Dismiss" leave the desk alone. They also check that a caller whom a busy truck can help isn't passed on.

Each button round a typed number is pressed, to see that only "Put on hold" holds and only "Copy" copies. Random sessions of answering, reopening, Back and Forward check that the field never has another caller's number. Random presses in two tabs, as storage fills and empties, check that a tab warns exactly when its board isn't saved, and changes nothing once the other has saved. Those sessions come from a few fixed seeds.

Plain tests cover which numbers to call back are taken, the rest of the wording (limits, excuses, the things to find out, which reply a caller gives and what a question would settle), that a ceiling's or a party's label matches its number, that every truck fits under the highest roof on offer, and that every practice caller can be helped.

slow/forgotten_answers.py tests the page tests. At each place where the page reads the call, it plants a bug that forgets one answer, and checks that a test fails. Run it after you change how a view uses the call.

## The code

In site/src, rules/ has the fleet and the rules, with no vars or views. desk.stet has the state, views/ has the page's parts, and art/ has the drawings. The styles are in site/styles. saved/ records how the board is saved, so after a change to the fleet or its verdicts, `stet check` asks whether saved boards will still be read. One won't if a job's truck has gone, or is no longer certain for it, even if that job is only on the line.

It uses Stet's look, icons, dialogs, sheet, toasts and avatar. It leaves out these parts:

- extra/data_table, since the fleet is picture cards in three groups, and a table's filters hide the rows that this page has to explain. The board is cards too, each with a sentence to read, and its order mustn't be changed, which also rules out extra/sortable.
- A toast's Undo button, since the line has to outlast a reload and show in every tab.
- A toast, or the storage's own notice, for a failed save, since that warning mustn't be dismissed.
- Tabs, since the point is to see trucks move between the groups.
- Tooltips, since the tips and the key to the counts are shown in plain sight.
- Shortcuts, since the choices are ordinary buttons and radio buttons, which have their own keys.
