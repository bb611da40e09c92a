# Which Truck to Send

A catalog of fourteen invented tow trucks and service vans, for new roadside dispatchers. Pick what a stranded caller tells you, or "Not sure", and the fleet sorts into **will work**, **might work** and **ruled out**.

- The yellow card has the most useful question to ask next. You can also answer the questions in any order.
- The three numbers beside a choice are the sizes that the three groups will have if you pick it.
- Open a truck to see it beside the caller's ceiling, with its gear, its limits and a sentence to read out.
- **Practice** has six callers who answer in their own words. Send each a truck, and see what the driver finds.
- The call is kept in the address. Back undoes an answer, and a link hands the call to someone else.

It's written in Stet, whose pages are experimental, and it has only been tried in Chromium. It has no server. These commands need Node 22.15 or later, and the tests need Chromium.

    stet run --watch    # serves the page, and prints its address
    stet test           # runs the tests
    stet prove          # proves the claims
    stet release        # writes the site to site/dist

## How it decides

The brief left these to the builder. They're simplified for teaching, and aren't advice for a real tow.

- A truck has to **get there** (ceiling, ground). Then it has to either **fix the trouble**, or **tow the vehicle** (its kind, whether it rolls, its driven wheels, its riders). So four riders don't rule out a van that only has to give a jump start, and a truck that both fixes and tows is excluded from the job only by an answer against each.
- A truck has to be lower than the ceiling. For a height between two choices, the page says to pick the lower. There's no choice below 6 ft.
- How many maybes a question settles depends on its answer, so "the most" means the most on average over its choices. A tie goes to the question that more maybes depend on, and then to the earlier one.
- A question that got "Not sure" comes up again only when nothing else is worth asking and no truck is certain.
- Among certain trucks, the page recommends one that's sure to fix the trouble on the spot, and then the nearest.
- When every truck is ruled out, the page offers a taxi or a push into the open, if that alone would put a truck back in the running. A push needs wheels that are known to roll, and a vehicle that's known not to be a motorhome. Until then, the page asks.

## What's proved

These hold for any truck and any set of answers. "Can help" is defined in site/src/rules/roadside.stet, apart from the code that gives the verdicts.

- **A truck is never certain while an unknown answer could rule it out.** It's certain exactly when it can help however the unknowns turn out, and ruled out exactly when it can't however they turn out. A certain truck clears the ceiling, and unless it fixes the trouble, it has a seat for every rider and can take the weight.
- Answering an open question only ever settles maybes, and saying "Not sure" to one changes no verdict.
- **Every excluded truck has an answer to blame.** Each blamed answer is one that the caller gave and that's outside the truck's limits, and together they'd exclude it whatever else was said. This supposes that the truck isn't excluded before any answer, which a test checks for all fourteen.
- **The count for a choice is the size of the group that picking it gives,** and each group holds just the trucks with its verdict.
- The suggested question is unanswered, and no other unanswered one settles more maybes on average. There's no suggestion only if none would settle any. Counting the maybes that one answer settles is only tested.

## What's only tested

No proof covers what's drawn. Page tests pick every choice and compare its counts with the cards that appear. They also read back the reasons, the highlighted question, an opened truck, the picture and each truck's drawn height, and they try Back, reloads, bad links, double clicks, the keyboard, a phone's screen and random presses.

Plain tests cover the wording, a call's trip through the address, the order within a group, the ways out of a dead end, and the practice calls. Tie-breaks between questions have just one example.

## The code

In site/src, rules/ has the fleet and the rules, with no vars or views. desk.stet has the state, views/ has the page's parts, and art/ has the drawings. The styles are in site/styles.

It uses Stet's look, icons, dialogs, sheet, toasts and avatar. It leaves out these parts:

- extra/data_table, since the fleet is picture cards in three groups, and a table's filters hide the rows that this page has to explain.
- Tabs, since the point is to see trucks move between the groups.
- Tooltips, since the tips and the key to the counts are shown in plain sight.
- Shortcuts, since the choices are ordinary buttons and radio buttons, which have their own keys.
