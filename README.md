# Ready but Buried

A live status board for an empty container depot. Lift drivers report each container that they put on or take off a stack, and inspectors mark it unchecked, damaged or ready. The app draws the stacks, and tells the gate clerk how many ready containers of each line and size are on top and how many are buried. Inspectors get the unchecked containers that sit above the most ready ones. The clerk can check a truck in, and drivers are then shown the easiest container to dig out for it.

    ADMIN_EMAIL=you@example.com ADMIN_PASSWORD=a-long-password stet run --watch

Open http://127.0.0.1:8081 and sign in with those, as the manager. Set up the depot or load the sample yard, and invite the crew on the People screen. `stet run` prints the mail that it would send. It needs Node 22.15 or later, and so do the tests.

NOTES.md has the rules and who may do what. In src/, start with stack.stet, lifts.stet, survey.stet and depot_rules.stet. The screens are in site/src/.

## What's proved, and what's tested
`stet prove --thorough` proves these, taking Stet's store on trust.
- **Of every mutation:** a container leaves only from the top of its stack, and goes only onto the top. Any change to a stack raises its revision. Lifts, marks, trucks and the setup are changed only by the roles whose job that is. A lift or a mark adds an entry to the history, though loading the sample doesn't, and no entry is ever altered.
- **Of a driver's report:** it's refused unless each stack is still at the revision that it names. A move that's possible is never refused otherwise, and it takes the container across unaltered. An arrival is unchecked, and wasn't already in a stack. Only a ready container is released, and a truck gets the line and size that it came for.
- **Of the functions that work out the figures:** a digging count is exactly the number of containers above. Each ready container of a line and size is counted once, as on top or buried. The inspection list has just the unchecked ones, with those above the most ready ones first. The container suggested for a truck is the easiest ready one of those that are left.
- **Of the history:** one function can look inside its entries, and that shows a viewer nothing.

These are checked on every change: a container's number is in one stack, once; no stack is over its limit; and each container's line is listed.

The rest is only tested, by `stet test --thorough --scripts`. That includes everything on the screens, that a driver's screen sends the revisions that it was loaded with, that the queries give those functions the whole yard, what a history entry says, and that a mark never replaces an unseen one. The tests compare random shifts with a plain model, race drivers against each other, lose replies, crash the server, and fill the largest yard (20,592 containers) through the built server. No browser has been tried on a yard of that size.

## Stet's parts
The page uses Stet's look, data_table for every table, and its icons, avatar, dialog, toasts, tabs, menus and relative_time. It leaves out:
- sortable, which drags any row to any place, whereas only a top container may move, and two taps suit a cab better
- zoomable and panes, since the stacks wrap to fit the screen
- combobox, since a depot's few lines and sizes fit in a phone's own select
- tooltips and shortcuts, since most of the crew have only a touch screen

## Putting it online
Stet's pages are experimental, and `stet doc KNOWN.pages` lists their known bugs.

For a hosting service, run `stet release --verify --target x86_64-linux-gnu` and then `stet deploy docker`, which adds a Dockerfile and out/backup. Ship everything in out/, and give it these settings. `stet doc DEPLOY BACKUPS` has the rest.
- HOST=0.0.0.0 serves other machines, and PORT is 8080 by default. HOSTS lists the names that people call it by, separated by commas, such as notes.example.com or a router's nas.lan or nas.fritz.box. The server refuses any other, apart from an address or a local name such as localhost.
- STET_BEHIND_PROXY=https says that a proxy in front of it handles TLS. With no proxy, as on a local network, set it to `none`. Passwords and cookies then travel unencrypted.
- DATA is the folder that it saves in, which has to be on a disk that lasts. After the first start, set DATA_THERE=1, so that it won't start empty if that disk is missing. Back it up with `out/backup --from FOLDER --to NEW_FOLDER`, and never with cp.
- ADMIN_EMAIL and ADMIN_PASSWORD add a manager. Use an address that's yours, since its mail can reset the password. If no manager can sign in, a new address adds another.
- SMTP is the mail relay's HOST:PORT, and SMTP_LOGIN is user:password@HOST if it needs a login. MAIL_FROM is the sender's address, and SITE_URL is where a mail's links lead.
