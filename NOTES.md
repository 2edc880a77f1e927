# Notes

## Rules that must always hold
### The yard
1. A container is in one position, and no position holds two.
2. A container leaves only from the top of its stack, and goes only onto the top of one.
3. A container's digging count is exactly the number of containers above it.
4. A driver's move is refused if either stack changed after the screen was loaded, even if it has changed back.
5. No stack is higher than its limit, and a closed stack is empty.
6. A container arrives unchecked, and moving it never changes its mark.
7. Only a ready container is released, and a truck gets one container, of the line and size that it came for. While a truck waits for a line and size, every release of that line and size takes one such truck off the list.
8. Nobody's mark replaces one that they haven't seen, or goes on a container whose line or size isn't what they saw. That includes Undo.
9. The board counts each ready container once, under its own line and size, as either on top or buried.
10. Inspectors see every unchecked container, with those above the most ready ones first.
11. Every lift and every mark is in the history, which is never altered.
12. A server that was started without SAMPLE_YARD=1 never loads the sample, and none of its screens mentions it. The sample goes only into a depot that has no lines or stacks, and comes with no history.
13. No change leaves a container ready under a line or size that an inspector didn't pass it as, apart from loading the sample's made-up ones.

### Orders and the digging plan
14. An order's loads plus its waiting trucks never exceed its quantity.
15. Each load counts once and for good, on its own truck's order, even if it was a mistake and the container is put back in the yard. Nothing else counts against an order.
16. No two orders have the same line, size and reference, even if one is finished. Only an order's quantity can change, and not if someone else changed it meanwhile.
17. A line with an unfinished order is listed.
18. No container is picked twice, and a cost is exactly the containers that its plan has to move aside.
19. A viewer never learns a reference.

### Best places
20. Best places is the first three stacks in its ranking, or all of them if there are fewer, as the yard now stands.
21. A change in Best places never changes which stack a driver has chosen.

### The screens
22. A report never names a truck or a stack other than the one that its driver last chose.
23. A press never marks a container whose row moved there less than a second and a half before.

### Who may see and do what
Nobody gets in without the manager's invitation, and a visitor sees nothing but the sign-in form.

| Role | Sees | Does |
|-|-|-|
| Viewer, such as a screen on a wall | The board, the yard, the trucks and the inspection list | Nothing |
| Lift driver | Those, the history and the orders | Puts containers on stacks, moves them and takes them off |
| Inspector | The same | Marks containers, and corrects their line and size |
| Gate clerk | The same | Checks trucks in, and cancels them. Enters orders, and changes their quantities |
| Manager | The same, and people's email addresses | All of that. Sets up stacks and lines, invites people, gives roles and disables accounts |

## Other rules that a user would notice
### Stacks, lines and people
- A stack is named by its block's letter and a number up to 99, and may be up to 8 high. It can be closed when it's empty, but never deleted or renamed.
- A line can be removed only while it has no containers, no trucks and no unfinished order.
- A manager can demote or disable any other manager, but not themselves.
- Everyone, a wall screen included, is signed out 30 days after they signed in.

### Arriving and leaving
- A container's number follows ISO 6346. Its case, spaces and hyphens don't matter. One with a wrong check digit, or a fourth letter other than U, J or Z, is refused.
- A container that comes back starts unchecked again, and keeps its history.
- Any container on top may leave for repair, back to its line or as a mistake, whatever its mark and whichever trucks wait.
- A release that names no truck is refused if a truck is waiting for that line and size when it's reported. Meanwhile the driver's screen doesn't offer it, says why, and points to loading a truck.

### Marks and corrections
- An inspector may give any mark to a container at any depth. Undo is a new mark, so the history shows both.
- A correction changes a container's line or size, and keeps its note, its position and its time of arrival. A damaged or unchecked one keeps its mark too. A ready one becomes unchecked as of that moment, which the form warns of, and only a new mark makes it ready again, even if it's corrected back. The correction is one entry in the history, which says if the container became unchecked. One that changes nothing does nothing.
- A mark that's refused because of a correction is answered with the line and size that the container has now.
- A report of damage stays open if someone else marks or corrects that container meanwhile. It shows their change, and takes a second press to save.
- The inspection list shows an unchecked container's note, since a new mark replaces that too, and tags one whose line and size is short. A tie in its order goes to the container that's nearer the top, and then to the one that arrived first.

### A driver's screen
- The screen is loaded when it opens. It's loaded again after "Show it as it is now", a refusal for a changed stack, or a refusal under "Out of the yard" for any reason but the driver's role or sign-in. Its drawing holds still otherwise, even when an arrival or a load is refused for something else, such as a mistyped number.
- A mark, a correction or a new height limit is a change to the stack, so it refuses an older move just as a lift does. A stack that was added after the screen was loaded counts as changed only if it has changed since it was added.
- Only a tap chooses a stack, in the drawing or in Best places. One that was full, closed or not yet added when the screen was loaded can be chosen only from Best places. A tap there doesn't load that stack again, so if it has changed, the screen warns of that, and the driver presses "Show it as it is now" or else is refused once. The choice lasts through the tabs. It's dropped only when the screen is loaded again, and shows that the stack has no room or already holds the container.
- A driver who comes from a truck's card finds that truck ticked, until they tick another. The tick lasts through the tabs, changes to the list, Back and a reload. If its truck stops waiting, none is ticked. The message after a load names the plate.
- After a report, a driver who came from a truck's card goes back to Trucks, whatever they reported. Any other goes to the Yard.

### Best places
- It ranks the stacks that have room and are empty or topped by the container's length, apart from the one that it's leaving. The first has the fewest containers unlike it, at any depth. A tie goes to the fewest ready ones, then to the most containers, and then to the code that comes first.
- Two containers are alike if both are damaged, or if neither is and they have the same line and size. An arrival counts as unchecked, and has no Best places until its line and size are both chosen.
- Each button says how many ready ones it buries, and "empty", "all alike" or how many are unlike. It's only advice, so a driver may report any stack that has room, even with lengths mixed.
- On a working connection, it follows everyone's lifts, marks, corrections and height limits within five seconds, and what the driver has typed stays. A container that's being moved is ranked by the mark, line, size and stack that it has now, and has no Best places once it has left the yard.

### Trucks
- A truck can be checked in when nothing is ready for it. One that takes two containers is checked in twice.
- A truck that's checked in on an order comes for its line and size, and is refused if none are left. Canceling it gives its place back. The history's entry for its load names the reference.
- The crew see a truck's reference, or "No order", with its plate on its card, under "Which truck?" and in the question before it's canceled. A viewer sees neither.
- A truck's card shows its pick, with its true digging count. If the top of that stack is another truck's pick, the driver is offered that load in place of Dig.

### Orders
- An order has a line, a size, a reference and a quantity from 1 to 999. A reference has 1 to 20 digits or letters A to Z. Its case, spaces and hyphens don't matter, and it's shown in capitals without them.
- What an order has left is its quantity, less its loads and its waiting trucks. It's finished when none are left or waiting. It shows what those left will cost in lifts, and how many of them are short. Its waiting trucks are in neither figure.
- A quantity can go up to 999, which reopens a finished order, or down to loaded plus waiting, even 0. A change is refused if the line is no longer listed, or if the quantity was changed meanwhile, even if it has changed back.
- The Orders screen lists the unfinished orders, oldest first. A search takes a whole reference, and finds every order that has it, finished or not.

### The digging plan and the board
- Each line and size has a digging plan of its own. Waiting trucks pick first, in turn, and then each order, oldest first, picks as many as it has left. Once no ready container remains, the rest are short.
- A pick is the ready container with the fewest still above it, which is its cost in lifts. That plan's earlier picks, and everything above them, count as gone. A tie goes to the lower digging count, then to the earlier arrival, and then to the stack whose code comes first.
- Nothing is reserved, so the board's counts include what's promised, and a driver may load any other ready container of a truck's line and size.
- A board cell says how far down its nearest ready container is, or "Nearest is on top". What's promised is the waiting trucks plus what orders have left. If any are, the cell adds how many, their cost in lifts, and how many ready ones are free or short.
- The board has a column for a size only while the yard has a container of that size, a truck is waiting for one, or an order for one is unfinished.

### Searches
- A search on Inspect lists a row exactly when each word is in its number, line's code, size, stack, note or Short tag. Case and accents don't matter, a hyphen counts as a space, and ' or a phone's curly one counts as ′. A number is read without its spaces.
- A search on People finds a role as it's shown, with "Invited" and "Disabled". One in Setup finds a limit as it's shown.

### The pause, which README.md describes
- A row has moved if it's new to the list, has another position in it, or has been shifted more than two pixels in the window, as by a note above it or by the page getting shorter. That includes a row that the inspector's own search, sort or paging moves. Opening a screen and scrolling start no pause.
- A driver's pause covers all three tabs. Only a refusal for a changed stack starts one.
