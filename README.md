# Ready but Buried

Ready but Buried is a web app for a depot that stores empty shipping containers in stacks. A container can only leave from the top of its stack, so one that's fit to go may still be buried under others. The app tells the gate clerk how many containers are ready for the trucks that come for them, and how many lifts it will take to reach them.

Each of the crew signs in and does their own part, and everyone's screens follow along.
- **Lift drivers** report each container that they put on a stack, move or take off. A list called Best places suggests stacks where it would lie on others like it.
- **Inspectors** mark each container unchecked, damaged or ready. Their list begins with the unchecked ones that sit above the most ready ones.
- **The gate clerk** reads the board, which counts the ready containers of each shipping line and size. The clerk checks trucks in, and keeps the lines' orders. An order lets trucks that quote its reference collect a number of containers. A digging plan then picks the easiest container for each truck, and says what the orders will cost in lifts.
- **A manager** can do all of that, and also sets up the depot and invites people. **A viewer,** such as a screen on a wall, can only look.

## Try it
You need Stet, and Node 22.15 or later. Run this in the project's folder:

    SAMPLE_YARD=1 ADMIN_EMAIL=you@example.com ADMIN_PASSWORD=a-long-password stet run --watch

1. Open http://127.0.0.1:8081, and sign in with that address and password. You're the manager, so you can do everyone's job.
2. Press **Load a sample yard**, and then **Load it**. The board fills in.
3. Find the cell for Hanse Container's 40′ high cubes. It says "0 on top" and "2 buried", so two are ready and neither can be lifted yet. "Nearest is 2 lifts down" means that two containers lie on the easier one. "1 promised · 2 lifts · 1 free" means that one is spoken for, that reaching it takes two lifts, and that the other is spare.
4. Open **Trucks**. KX71 TRD is waiting for that container, which is HANU 777635 5 in stack A04. Press **Dig** on its card.
5. The screen is for the container on top, KESU 558293 6. Press **B01** under Best places, and then **Report the move**. You're back on Trucks, where the truck's container is now "1 lift down".
6. Press **Dig** again, and move NORU 140931 0 to **B05** in the same way. If the last move's message still covers the button, close it.
7. The truck's container is now "on top". Press **Load** on its card, and then **Report it loaded**. The page says "HANU 777635 5 has been released onto KX71 TRD."
8. Open **Board**. That cell now says "1 buried", and nothing is promised.

The app saves in the folder data/, so stop it and delete that folder to start again. For a depot of your own, press **Set up the depot** in step 2, and then invite the crew on **People**. `stet run` prints the mail that it would send.

## Limits to know about
- Some buttons pause for a second and a half, since a tap that comes just after a change may have been meant for something else. A row's buttons on Inspect and a line's Remove in Setup pause when that row moves. A driver's report button pauses after a refusal for a changed stack. A tap in the pause isn't saved for later, and one after it counts, whether or not the person has looked. Rows that didn't move, and Undo, work at once.
- A load can't be taken back, even if it named the wrong truck.
- A container that was entered by mistake has to be dug out like any other. Until then, an inspector can mark it damaged, with a note, so that it's never offered.
- A connection that dies silently may leave a screen half a minute behind, with no warning.
- For nine seconds after a mark on Inspect, a reload wrongly says that it may not have been saved, and Sign out waits.
- A long link in a note widens a container's screen on a phone.
- A reload can empty an arrival's fields.

The largest yard holds 20,592 containers. These times were measured on 2027-01-08, on one machine with eight cores, in such a yard with up to 1,000 waiting trucks and 1,000 unfinished orders. The server answered each query in about 0.3 seconds or less. A new tab in a headless Chromium usually opened a screen within 1.2 seconds, but Trucks took about 6 seconds to draw its 1,000 cards. Best places followed a lift within 0.4 seconds. No test opens a yard of that size in a browser, and no phone has been tried on it.

## What's proved, and what's only tested
What's *proved* holds for every input, because Stet has checked the reasoning. What's *only tested* has been tried on examples and on random days of work. The proofs take Stet's own storage and sign-in on trust, and say nothing of a call that crashes or never ends. The numbers in parentheses are those of the rules in NOTES.md.

**Nothing that a screen draws is proved,** and that includes the board's totals. It's also only tested that a screen sends the server what the person really saw, which rules 4, 8 and 13 depend on.

### Moving containers
It's proved that a container is in one position, leaves only from the top of a stack and goes only onto the top (1, 2). It arrives unchecked, and a move never changes its mark (6). A driver's report is refused if one of its stacks has changed since they saw it, even if it has changed back (4). Otherwise it's accepted exactly when the rules allow it, and it changes only those stacks, by just the container that was reported.

Tidying a typed container number and working out its check digit are only tested, since the proof uses the same code for them. The check digit is compared with a model that's written from the standard.

### Marks and the history
It's proved that a mark changes only its own container, and only if the mark, line and size are still those that the inspector saw (8). A container is never ready under a line or size that an inspector didn't pass it as (13), so correcting a ready one makes it unchecked. An inspector is refused only if the container has left, their form is out of date or the line isn't listed. Each lift, mark and correction adds one entry to the history, which names the right container, stacks, truck, mark, person and time, and is never altered (11).

How an entry is worded, found and paged is only tested, and so is that it has the driver's reason for a departure.

### Trucks and orders
It's proved that only a ready container is released, and that a load takes one truck off the list, which came for that line and size. While such a truck waits, there's no other way to release one (7). The clerk can check in a truck for any listed line, or on any order that has some left, and can cancel any that's waiting. No other truck changes, and none is ever edited.

It's also proved that an order's loads and waiting trucks never pass its quantity (14), and that each load counts once, on its own truck's order (15). An order is saved as it was entered, is never removed, and keeps its line, size and reference. A new quantity is refused exactly when the line isn't listed, the form is out of date, or it's less than those loaded and waiting (16).

Tidying and checking a typed reference, and which new orders are refused, are only tested. So are the reference that's shown for an order, finding an order by it, and the figures and loads that are shown there and on the order's own screen.

### The figures that the server works out
It's proved that the yard has every container, each with the exact number above it (3). The board counts each ready container once, as on top or buried, and its other counts and its nearest container are right too (9). The inspection list has just the unchecked containers, in the right order (10), and tags just those that are short. The digging plan always picks a container with the fewest still above it, gives that as its cost, and never picks one twice (18). The waiting trucks get its first picks. What's promised, free and short is exact on the board, and so are the figures in the list of unfinished orders.

That trucks and orders are listed in the order that they came is only tested, and so is the plan's last way to break a tie, by the stack's code. So are the small stacks that are drawn beside a truck or an unchecked container, and a truck's Dig or Load button goes by its small stack.

### Best places, and what a driver has chosen
It's proved that Best places offers the first three stacks in its ranking, and counts the unlike containers exactly, for the stacks that the screen gives it (20). While a stack that would do is empty, the first offer never puts an undamaged container over a damaged one or another line's or size's, and never buries a ready one under a damaged one. A tap never chooses another stack than the one that was tapped, and never hides a change to it. Loading the screen again never chooses a stack. A choice is only turned down or dropped if that stack has no room or already holds the container (parts of 4, 21 and 22).

It's only tested that the screen gives Best places the yard as it now stands, within five seconds on a working connection, which rules 20 and 21 depend on. It's also only tested that a driver's typing, truck and stack last through those changes and the tabs, that a stack with no room is dropped, and that the report names what they chose (22).

### Who may see and do what
It's proved that lifts, marks, trucks, orders and the setup are changed only by the roles whose job that is. No query can open a history entry or an order's saved reference for a viewer. The list of trucks gives the crew each truck's own order, and gives a viewer none. The proof and the code read a reference with the same function, so that it's the right text is only tested. The proof also leaves out copies of a reference, such as the one that searches use, so rule 19 as a whole is only tested.

Invitations, accounts, who may call each query and the rest of Setup are only tested. That includes that a viewer can't tell who reported a lift, why a container left or anyone's email address. A viewer can tell when a container goes onto a waiting truck, since they see both leave.

### What else the proofs leave out
- The sample's stacks come already filled, so the change that gives a yard its first stacks is left out of rules 1, 6, 11 and 13. Adding stacks by hand is proved to change no container.
- It's proved that the sample loads only if the server's switch for it is on (part of 12). That SAMPLE_YARD=1 turns that on, and nothing else does, is only tested.
- Nothing is proved of what an earlier release saved. A container that stayed ready through a correction there is still ready.
- The pause (23), what a table's search finds and how a refusal is worded are only tested. The pause is on the page alone, since the server can't know what a screen showed.
- Some rules are checked each time that anything is saved, the sample included, and a change that would break one is refused. A number is in the yard once (1), no stack is over its limit (5), and no order is past its quantity, whatever was saved before (14). No two orders share a line, size and reference (16). The line of every container and unfinished order is listed (17), a truck has its order's line and size, and only a manager sets someone else's name.

## Working on it
NOTES.md has the rules, and AGENTS.md says what to watch for. The server is in src/, where stack.stet, lifts.stet, survey.stet, plan.stet and orders.stet are the places to start. The screens are in site/src/.

`stet prove --thorough` checks the proofs, and `stet test --thorough --scripts` runs the tests, some of which need Chromium. The tests compare random days of work with a plain model, and read back what the screens show after random taps. They also break each of the store's rules on purpose, race the crew against each other, lose replies, crash the server, open data from before there were orders, and follow the example above.

Before a release, run `stet build && slow/largest_yard.py` by hand. It fills the largest yard through the built server, and fails if the server takes a second to answer any screen. It took 35 seconds when the times above were measured, but can take over a minute.

## Stet's parts
The page uses Stet's look, data_table for every table, and its icons, avatar, dialog, toasts, tabs, menus and relative_time. It leaves out:
- sortable, which drags any row to any place, whereas only a top container may move, and two taps suit a cab better
- zoomable and panes, since the stacks wrap to fit the screen
- combobox, since a depot's few lines and sizes fit in a phone's own select, and a truck is checked in from its order and not from a list of them
- tooltips and shortcuts, since most of the crew have only a touch screen

## Putting it online
Stet's pages are experimental, and `stet doc KNOWN.pages` lists their known bugs.

For a hosting service, run `stet release --verify --target x86_64-linux-gnu` and then `stet deploy docker`, which adds a Dockerfile and out/backup. Ship everything in out/, and give it these settings. `stet doc DEPLOY BACKUPS` has the rest.
- HOST=0.0.0.0 serves other machines, and PORT is 8080 by default. HOSTS lists the names that people call it by, separated by commas, such as notes.example.com or a router's nas.lan or nas.fritz.box. The server refuses any other, apart from an address or a local name such as localhost.
- STET_BEHIND_PROXY=https says that a proxy in front of it handles TLS. With no proxy, as on a local network, set it to `none`. Passwords and cookies then travel unencrypted.
- DATA is the folder that it saves in, which has to be on a disk that lasts. After the first start, set DATA_THERE=1, so that it won't start empty if that disk is missing. Back it up with `out/backup --from FOLDER --to NEW_FOLDER`, and never with cp.
- ADMIN_EMAIL and ADMIN_PASSWORD add a manager. Use an address that's yours, since its mail can reset the password. If no manager can sign in, a new address adds another.
- Leave SAMPLE_YARD out. Setting it to 1 lets a manager load a made-up yard, whose stacks can't be deleted.
- Once an order has been entered, a release from before orders won't start on that data.
- SMTP is the mail relay's HOST:PORT, and SMTP_LOGIN is user:password@HOST if it needs a login. MAIL_FROM is the sender's address, and SITE_URL is where a mail's links lead.
