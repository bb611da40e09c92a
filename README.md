# Which Truck to Send

This page teaches new roadside dispatchers which truck to send to a stranded caller. You pick what the caller tells you, or "Not sure", and fourteen invented tow trucks and service vans sort into **will work**, **might work** and **ruled out**. The page suggests the most useful question to ask next, and keeps a board of the trucks that are out and the callers who are on hold. Its rules are simplified for teaching, and aren't advice for a real tow.

## Take a call

The page is written in Stet, and runs wholly in the browser. You need Node 22.15 or later. Run this in the project's folder, and open the address that it prints.

    stet run --watch

A family of four has broken down in a parking garage. The yellow card asks these questions in turn, and you press the answers.

| The page asks | Press | Will work | Might work | Ruled out |
|-|-|-|-|-|
| What is it parked on? | Pavement | 0 | 14 | 0 |
| How low is the ceiling? | 8 ft garage | 0 | 9 | 5 |
| What's wrong with it? | Breakdown or crash | 0 | 5 | 9 |
| What are you driving? | Car | 0 | 4 | 10 |
| If we tow, who needs a lift? | 4 riders | 1 | 0 | 13 |

The card now gives you a sentence to read to the caller:

> I'm sending Mother Goose, our blue wrecker, which will be there in about 31 minutes to tow it to a shop, with seats for the four of you.

Press "Send Mother Goose". The job goes on the board, and a new call starts. Press "Mother Goose is back" when the job is done.

The three numbers beside a choice are the sizes that the groups will have if you pick it. You can answer in any order, and open any truck to see its gear, its limits and its sentence. The call is kept in the address, so Back undoes an answer, and a link hands the call to someone else. "Practice" has six callers who answer in their own words, and shows what the driver finds. It treats every truck as free, and neither shows nor changes the board.

## Rules that must always hold

A truck is *certain* if it will work, and a *maybe* if it might. It's *busy* if it's out on a job or kept for a held call, and otherwise it's *free*. The first three rules come from SPEC.md.

1. A truck is never shown as certain while an unknown answer could rule it out.
2. Every excluded truck says which answer excluded it.
3. The counts beside a choice, a taxi or a push are exactly what picking it gives.
4. The board changes no verdict, reason or count.
5. Only a certain truck is sent, and never while it's out or kept for another caller.
6. A held caller is never without a truck while one that will work for them is free, or is kept for a later caller.
7. A call goes on hold only when the dispatcher asks for that, and only under a number that was typed for it.
8. Outside practice, a taxi or a push is offered beside a revisited question exactly when it's known to be possible and would make a free truck certain.
9. Undo puts a job or a held call back in its place, with the same truck, answers, taxi, push and number. Every other stays on the board, in its order.
10. The board never looks saved when it isn't.

## How it decides

**Verdicts.** A truck has to get there, so it must cope with the ground and be lower than the ceiling. Then it has to either fix the trouble or tow the vehicle, and only a tow depends on the wheels and the riders. A flat is fixed on the spot only on a car or an SUV, and the other repairs suit any vehicle. A truck whose jack is no good for the vehicle blames the vehicle, unless the trouble is known not to be a flat. It blames the flat too if it could have fixed something else.

**Order.** Each group has its free trucks first, and marks the busy ones. Within each part, those that are sure to fix the trouble on the spot come first, and then the nearest. The *best* truck is the first certain one in that order. A busy truck is never recommended or promised to the caller on the desk.

**Questions.** The page asks the question that settles the most maybes, on average over its choices. A tie goes to the one that more maybes depend on, and then to the earlier one. The questions, and every number on the yellow card, cover busy trucks too. With nothing left to ask, the card does the first of these that applies:

1. If a free truck will work, it recommends the best.
2. If a free truck might work, it revisits the "Not sure" that does most for the free trucks.
3. If a busy truck will work, it offers any taxi or push that would make a free truck at least a maybe, and never says to pass the call on.
4. Otherwise it goes by the whole fleet, as if the board were empty. If every truck is ruled out, it offers any taxi or push that would make one at least a maybe, or else says to pass the call to another company.

**Taxis and pushes.** A taxi takes the riders, and a push moves the vehicle into the open. They're offered together only if it takes both. A push needs wheels that roll, a vehicle that isn't a motorhome, and ground that isn't mud, sand or snow. The page asks for what it doesn't know of these, except beside a revisited question. Either one goes with the link and can be called off, and a push lapses once the answers no longer allow it. Only a certain truck's sentence tells of a taxi, or asks for a push if that truck needs it. Practice offers neither.

## The board

- **Holding** is offered exactly when some truck will work and all such trucks are busy. It takes a number to call back, which is any text of 1 to 40 Unicode code points once trimmed, and needn't be unique. "Put on hold" and Enter in the field only hold, and "Copy" only copies.
- **A typed number** stays through an answer, or a truck that's opened and closed. "Reopen", Back and Forward empty the field, since they may lead to another caller.
- **Each held call,** oldest first, has kept for it the best truck that's neither out nor kept for an older call. That's worked out again whenever the board changes, so a kept truck can give way to a better one. Sending it leaves the desk alone.
- **"Reopen"** takes a job or a held call off the board, and puts its answers, taxi and push on the desk. It drops the number and the place in line. Back returns to the call that it replaced, and doesn't change the board.
- **The line** at the top of the board says what the last "is back" or "Reopen" took off, with any number. It stays, even on an empty board, until the next one replaces it, or "Undo" or "Dismiss" is pressed, and those two leave the desk alone. "Undo" is disabled only for a job whose truck is out again, and the line says so.
- **The board is saved** in the browser, is the same in every tab, and is never in a link. A press is refused with a notice if another tab got there first.
- **If a save fails,** or the saved board is damaged while the page is open, the tab goes on working under a warning that can't be dismissed, even in practice. The first change after there's room saves everything. If another tab saves after a failed save, this one keeps what it shows, and refuses every change until it's reloaded.

## Limits

- The page has to be served, and doesn't run from a file. Stet's pages are experimental, and this one has only been tried in Chromium.
- A height between two choices counts as the lower, which can rule out a truck that would just fit. There's no choice below 6 ft, so the four lowest trucks can be certain with the ceiling unknown.
- The ground is the worst stretch between the road and the vehicle, so a paved garage up a snowy drive gets no push.
- There's no clock, so a truck's minutes are the same however lately it came back.
- A job's card lists a push that was arranged, even if its truck needs none and the caller wasn't asked.
- A typed number is lost if the hold's form goes away, or if Back only undoes an answer. A reopened caller's number is lost once the line is replaced.
- "Undo" can list a caller twice, and can take back a truck that a held caller was told of.
- Reopening a call with just the answers that are on the desk adds no step for Back.
- A saved board that can't be read opens empty, with no notice. That includes one with a truck out twice, a job whose truck isn't certain, or a line that couldn't have come off it.
- If two tabs change the board within a few milliseconds, one change can be lost, and so can the last minute's if the browser is killed.
- Changes that aren't saved are lost when their tab is reloaded or closed. Other tabs don't know of them, and can send the same truck.

## What's proved

The proofs cover the rules, and not the screen, for any fleet and any of the page's answers. They take each truck's size and gear, the numbers behind each choice and what people can push as given, and assume that an arranged taxi or push happens. A truck *can help* if it gets there and then fixes or tows the vehicle, which site/src/rules/roadside.stet defines apart from the code that gives the verdicts.

- **Verdicts (rule 1).** A truck is certain exactly when it can help however the unknowns turn out, and ruled out exactly when it never can. Answering an open question only settles maybes. A maybe depends on an unknown exactly when that one answer could make the difference.
- **Reasons (rule 2).** An excluded truck has an answer to blame, unless it's excluded before any answer. The caller gave each blamed answer, and together they would exclude the truck whatever else was said.
- **Counts and order (rule 3).** The count for a choice is the size of the group that picking it gives. Each group holds just the trucks with its verdict, in the order above, and the best truck is the first or ties with it.
- **Questions.** The question to ask or revisit is chosen as above, and the asking stops only when no maybe depends on an unanswered question. The card then picks the right one of its four steps.
- **Promises.** A free truck's sentence begins "I'm sending" exactly when it's certain. Such a sentence names work that the truck will do however the unknowns turn out, tells of any taxi, and asks for a push exactly when one is needed. If the caller's answers are true and they do as they're told, the truck can help.
- **Taxis and pushes (rule 8).** Each is offered exactly when it's known to be possible and would make some truck a maybe or better, or certain where a question is being revisited. Taking one changes no answer. The page says outright to pass a call on only if no truck could help, even with both.
- **Sending and holding (rules 5 and 6).** Every job's truck is certain, and no truck is on two jobs. Only a free truck is sent from the desk, and a call is held only if it has to wait. Trucks are kept as above, and a held call can be sent only its own.
- **Taking off and Undo (rule 9).** A press on a card takes off just that card, and a refused change changes nothing. Undo is refused only if the line has changed or the job's truck is out again, and straight after a wrong press it leaves both lists as they were.
- **Links and practice.** A call reads back whole from its link. A practice trip is wasted exactly when the truck can't help, and is a good call exactly when the truck was certain from the answers that were heard right.

Reading a link and choosing the next step are proved never to crash or hang. For the other rules, what's proved is that any answer they give is right.

## What's only tested

- Rules 4, 7 and 10 are only tested, and so is the last step of all the others, which is that the page gives each rule the right call and trucks and draws its answer. Page tests compare the cards, the counts (including a taxi's or a push's), the yellow card and an opened truck with the proved rules, on 52 calls.
- The buttons, the address, the picture, practice, the keyboard and small screens have page tests. So do saving, old and damaged saves, and tabs that are out of date. Random sessions from a few fixed seeds check whose number is in the field, and two tabs as storage fills and empties.
- Tests check that no truck is excluded before any answer, that every broken limit is listed, that a new job or held call isn't refused for its id, and that every practice caller can be helped. The board is also compared with a plain model on random moves.
- The rest of the wording is only tested. That includes the minutes, which numbers to call back are taken, that an uncertain truck's sentence doesn't mention a taxi or a push, that a caller is passed on when no truck can help and never when a busy one can, and "If they can't find out, pass the call to another company."

## Working on it

    stet test       # runs the tests, which need Chromium
    stet prove      # proves the claims
    stet release    # writes the site to site/dist

The styles are in site/styles, and the code is in site/src.

| In site/src | What it has |
|-|-|
| rules/ | The fleet and the rules, with their claims. The longer proofs are in rules/proofs. |
| desk.stet | The call, which is kept in the address. |
| saved_board.stet | Saving the board, and watching other tabs. |
| typed_number.stet | When a typed number is dropped. |
| dispatch.stet | What to do next with the free trucks, and the presses that change the board. |
| views/ and art/ | The page's parts, and the drawings. |
| testing/ | The page tests' sample calls, and their helpers for reading, pressing and storing. |

Spec functions and the tests' plain models look like copies of the code on purpose, so don't merge them with it.

saved/ records how the board is saved. After a change to the fleet or its verdicts, `stet check` asks whether saved boards will still be read. One won't if a job's truck has gone or is no longer certain, even if that job is only on the line.

After you change how the page uses the call, run slow/forgotten_answers.py. It plants a bug at each use, and checks that a test fails. It finds the uses by name, so always read the call as `desk.current`, or as `@current` in desk.stet.

The page uses Stet's look, icons, dialogs, sheet, toasts and avatar, and leaves out these parts:

- extra/data_table would hide the rows that this page has to explain, and extra/sortable would change the board's order.
- A toast can't be the Undo line, which has to outlast a reload, or the unsaved warning, which mustn't be dismissed.
- Tabs would hide the trucks moving between the groups, and tooltips would hide tips that belong in plain sight.
- Shortcuts aren't needed, since the choices are ordinary buttons and radio buttons.
