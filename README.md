# Ready but Buried

A live status board for an empty container depot. Lift drivers report each container that they put on or take off a stack, and inspectors mark it unchecked, damaged or ready. The app draws the stacks, and tells the gate clerk how many ready containers of each line and size are on top and how many are buried. Drivers are offered the best places for a container, like on like. Inspectors get the unchecked containers that sit above the most ready ones. The clerk keeps the lines' release orders and checks trucks in, on an order or without one. A digging plan then shows drivers which container to dig out for each truck, and tells the gate what's promised and what it will cost in lifts.

    SAMPLE_YARD=1 ADMIN_EMAIL=you@example.com ADMIN_PASSWORD=a-long-password stet run --watch

Open http://127.0.0.1:8081 and sign in with those, as the manager. Set up the depot or load the sample yard, and invite the crew on the People screen. `stet run` prints the mail that it would send. It needs Node 22.15 or later, and so do the tests. Some of those need Chromium.

NOTES.md has the rules and who may do what. In src/, start with stack.stet, lifts.stet, survey.stet, plan.stet, orders.stet and the three files of rules. The screens are in site/src/.

## The pause after a change
Nobody can tell whether a tap was meant if it comes just after a change. So these buttons are disabled for a second and a half:
- a row's buttons on Inspect, and a line's Remove in Setup, once that row has come to a new place
- a driver's report button, after a refusal for a changed stack.

Such a tap isn't saved for later. Rows that didn't move, and Undo, work at once. That's the limit of the protection: a tap that comes after the second and a half counts, whether or not the person has looked.

## What's proved, and what's tested
`stet prove --thorough` proves what follows, for calls that return. It takes Stet's store and sign-in on trust. The numbers are those of the rules in NOTES.md.

**Of every change,** including a mutation that's added later:
- A container leaves only from the top of its stack, and goes only onto the top (2). None ends up in two positions (1).
- Any change to a stack raises its *revision*, which is a count of its changes, so one that has changed back still looks changed (4).
- A container arrives unchecked, and a move never changes its mark (6).
- A container is ready afterwards only if it already was, with that line and size, or that change is its mark of ready (13).
- Only a ready container is released. A load takes one truck off the list, which came for that line and size, and while such a truck waits there's no other way to release one (7). A waiting truck is never edited.
- A lift, a mark or a correction adds one entry to the history. It names the right container, stacks, truck, mark, person and time, and no other container or truck changes with it. No entry is ever altered (11).
- No change takes an order's loads plus its waiting trucks past its quantity (14).
- Loading a truck that was checked in on an order adds one to that order's loads. Nothing else changes them (15).
- An order is never removed, and keeps its line, size and reference. Any change to its quantity raises its revision (16).
- Lifts, marks, trucks, orders and the setup are changed only by the roles whose job that is.

These have two gaps. The sample's stacks come already filled, so the change that gives a yard its first stacks is left out of 1, 6, 11 and 13. Adding stacks by hand is proved to change no container. And nothing is proved of what an earlier release saved, so a container that stayed ready through a correction there is still ready.

**Of each report:**
- An arrival, a move, a departure and a load are refused unless each stack is still at the revision that the report names (4). Otherwise a driver's report is accepted exactly when the other rules allow it: the container is on top, the stack has room, an arrival's number is valid and new, and so on.
- Such a report changes only the stacks that it names, by just that container. An arrival has the number, line and size that were reported.
- A mark changes only the named container's mark, and only if its mark, line and size are still those that the report says were seen (8). A correction changes only the named container's line and size, and if that changes a ready one, makes it unchecked with the same note. An inspector is refused only if the container has left, the report is out of date, or the line isn't listed.
- The clerk can check in a truck for any listed line, and cancel any that's waiting. No other truck changes. On an order, the clerk is refused exactly when none are left, and the truck gets the order's line and size.
- A new order is saved as it was entered, with nothing loaded. The clerk's change to a quantity is refused exactly when the line isn't listed, the form is out of date, or it's less than loaded plus waiting (16). No other order changes.
- The sample is loaded only if the server's switch for it is on (12). That SAMPLE_YARD=1 turns that on, and nothing else does, is only tested.

**Of the queries that the screens call,** from the saved stacks to the reply:
- The yard has every stack and container, and a digging count is exactly the number of containers above (3).
- The board's query has every listed line and every size. It counts each of their ready containers once, as on top or buried, and gives the fewest lifts that reach one. Its unchecked and damaged counts are exact too (9).
- The inspection list has every unchecked container and no other, with those above the most ready ones first, and ties broken as NOTES.md says (10).
- Each line and size's plan picks all of its ready containers, each time one with the fewest still above it, and that number is its cost. A tie goes to the lower digging count, and then to the earlier arrival. No container is picked twice (18).
- The waiting trucks get their plan's first picks, in the order that they're listed, and no two get the same one.
- The crew get each waiting truck with its own order's reference, or are told that it has no order. A viewer gets neither (part of 19). The claim and the code read an order's reference with the same function, so that part is only tested.
- The list of orders has every unfinished one, with the right numbers loaded, waiting and left. Its lifts and its shortage are exact, once the trucks and the orders above it have had their picks.
- Each of the board's cells has how many are promised, their cost, and how many are free or short. The inspection list marks a container as short exactly when more of its line and size are promised than are ready.

**Of Best places,** for the stacks as the screen has them. A stack is suitable if it has room, is empty or topped by the container's length, and isn't the one that it's leaving.
- The offers are the first three suitable stacks in the ranking, in its order, or all of them if there are fewer (20). A stack's count of unlike containers is exact.
- While a suitable stack is empty, the first offer never puts an undamaged container over a damaged one or another line's or size's, and never buries a ready one under a damaged one.
- A container that's being moved is ranked by its own mark, line, size and stack.
- A tap never chooses a stack other than the one that was tapped. It chooses none only if the screen was loaded with that stack full, closed or already holding the container. That's part of 21.
- Loading the screen again never chooses a stack, not even one that was chosen before. It drops a choice only if that stack has no room or holds the container. That's part of 22.
- A tap never hides a change that was made to its stack after the screen was loaded (4).

**Of what a viewer sees:** no query can open a history entry or an order's saved reference for a viewer. That's part of 19. It leaves out copies of a reference, such as the one in the index that searches use, so that a viewer never learns one is only tested.

**Checked at run time,** on every change, the sample included: a container's number is in one stack, once (1); no stack is over its limit, so a closed one is empty (5); each container's line is listed, without which the board would miss it; no order is past its quantity, whatever was saved before (14); no two orders share a line, size and reference (16); an unfinished order's line is listed (17); a truck has its order's line and size; and only a manager sets someone else's name.

**Only tested,** by `stet test --thorough --scripts`:
- All that the screens draw, including the board's totals, and that they send the revisions, marks, lines and sizes that the person saw. Rules 4, 8 and 13 depend on that.
- That the screens give Best places the yard as it now stands, within five seconds, and keep what the driver has typed and chosen. Rules 20 and 21 depend on that. The five seconds are for a working connection. One that dies silently may leave a screen half a minute behind.
- That a driver's ticked truck and chosen stack last through the tabs, that a choice with no room is dropped, and that the report names what they chose (22). A load that names the wrong truck still counts for good.
- The pause after a change (23). It's on the page alone, since the server can't know what a screen showed.
- Which rows a table's search finds.
- Tidying a typed number, and working out its check digit. The claims call the same two functions as the code. The check digit is compared with a model that's written from the standard.
- Tidying a typed reference and checking its form, and which new orders are refused. The reference that's shown for an order. Finding an order by its reference, and the figures and loads that are shown there and on its own screen.
- How a refusal is worded.
- How a history entry is worded, found and paged, and that it's saved with the driver's reason for a departure.
- That trucks and orders are listed in the order that they came, and a plan's last tie, between stacks. The small stacks drawn beside a truck or an unchecked container. A truck's Dig, Load or "Load T1 first" button goes by its small stack.
- The rest of what the setup's mutations do, and invitations, accounts and who may call each query. That includes that a viewer can't tell who reported a lift, which reason a driver gave for a departure, an order's reference, or anyone's email address. A viewer can tell when a container goes onto a listed truck, since they see both leave.

The tests compare random shifts with a plain model, which has every lift and exit, trucks, orders, the digging plan, Best places, marks, corrections, height limits, old screens and the history. Others tick trucks, choose stacks, move rows and search tables at random, and read back what the screens then show. They also break each rule on purpose, race drivers, inspectors, managers and the clerk, lose replies, crash the server, and open data that was saved before there were orders.

`stet build && slow/largest_yard.py` fills the largest yard (20,592 containers) through the built server. That often takes over a minute, so run it by hand before a release. With 1,000 trucks waiting and 1,000 unfinished orders, it has to answer each screen within a second. No test opens a yard of that size in a browser. When that was measured, in a headless Chromium and before there were orders, its screens took up to 1.3 seconds. With those trucks and orders, Inspect, Setup, Trucks and a driver's screen have since opened within 0.7, and Inspect followed a mark within 0.5. With 18,018 containers in it, Best places followed a lift within 0.7 seconds, or 1.9 with the browser slowed to a quarter of its speed. No phone has been tried on it.

## Stet's parts
The page uses Stet's look, data_table for every table, and its icons, avatar, dialog, toasts, tabs, menus and relative_time. It leaves out:
- sortable, which drags any row to any place, whereas only a top container may move, and two taps suit a cab better
- zoomable and panes, since the stacks wrap to fit the screen
- combobox, since a depot's few lines and sizes fit in a phone's own select, and a truck is checked in from its order and not from a list of them
- tooltips and shortcuts, since most of the crew have only a touch screen

## Putting it online
Stet's pages are experimental, and `stet doc KNOWN.pages` lists their known bugs.

For a hosting service, run `stet release --verify --target x86_64-linux-gnu` and then `stet deploy docker`, which adds a Dockerfile and out/backup. Ship everything in out/, and give it these settings. `stet doc DEPLOY BACKUPS` has the rest.
- HOST=0.0.0.0 serves other machines, and PORT is 8080 by default. HOSTS lists the names that people call it by, separated by commas, such as notes.example.com or a router's nas.lan or nas.fritz.box. The server refuses any other, apart from an address or a local name such as localhost.
- STET_BEHIND_PROXY=https says that a proxy in front of it handles TLS. With no proxy, as on a local network, set it to `none`. Passwords and cookies then travel unencrypted.
- DATA is the folder that it saves in, which has to be on a disk that lasts. After the first start, set DATA_THERE=1, so that it won't start empty if that disk is missing. Back it up with `out/backup --from FOLDER --to NEW_FOLDER`, and never with cp.
- ADMIN_EMAIL and ADMIN_PASSWORD add a manager. Use an address that's yours, since its mail can reset the password. If no manager can sign in, a new address adds another.
- Leave SAMPLE_YARD out. Setting it to 1 lets a manager load a made-up yard, whose stacks can't be deleted.
- Once an order has been entered, a release from before orders won't start on that data.
- SMTP is the mail relay's HOST:PORT, and SMTP_LOGIN is user:password@HOST if it needs a login. MAIL_FROM is the sender's address, and SITE_URL is where a mail's links lead.
