# Reviews

## 2027-01-08, at 3cc4f3e
I found three small bugs, all on the screens. None loses data, saves a wrong change or shows anyone what isn't theirs.

### What I tried
I ran the built server, called it directly, and used it in headless Chromium with a mouse and at a phone's size with touch.
- 250 random lifts, marks, corrections and height limits. After each, an open arrival, an open move and a viewer's board totals matched a model that I wrote from the ticket.
- 18,018 containers, with ten screens open and a lift every second. Best places followed within 0.4 seconds.
- A stranger, a viewer and a driver calling queries; inviting a member again; a disabled invitation; eight check-ins at once for an order's last place; one number arriving on seven stacks at once.
- Restarts, a 45-second outage during a move, a connection that dies silently, Back, reloads, double presses, a tap just as a list changes, Undo twice, and odd addresses, plates and references.

### Bugs, worst first
1. **After a connection dies silently, Best places is wrong for about half a minute, with no warning.**
   - Input: A03 holds three NOR 20′ dry containers and is four high. A driver fills in such an arrival, and is offered A03 first. Their open connections then stop carrying data without closing, as can happen on a yard's Wi-Fi, though new ones work. I did that with a proxy. Another driver fills A03.
   - Right: A03 leaves the list within five seconds, as NOTES.md and the ticket say, or else the screen says that it's behind.
   - Seen: the full A03 was offered for 27 seconds, and no notice came. `stet doc WEB.Live` describes this delay. When the server is stopped instead, the screen does warn.
2. **A mark from the inspection list is treated as unsaved for nine seconds after it's been saved.**
   - Input: on Inspect, press Ready. While the message with Undo shows, reload the page, or press Sign out.
   - Right: the page reloads or signs out at once, as it does after a mark on a container's own screen, since the mark has been saved.
   - Seen: a reload asks whether to leave, and then says "Your last change may not have been saved before you left. Please check." Sign out takes nine seconds, and says "Please keep this page open while your changes are sent."
3. **A move's chosen stack is dropped, and comes back, at times that NOTES.md rules out.** It says that a choice is dropped only when the screen is loaded again and shows that the stack can't take the container.
   - Input: open a move, choose a stack, and press "Onto a truck" and then "Onto a stack".
   - Right: the stack is still chosen. Seen: "Tap the stack that it goes on."
   - Input: open a move of A02's container, and choose A03, which has one place left. Someone fills A03. Press "Show it as it is now", which rightly drops the choice. Someone then takes A03's top container off, and marks the one on A02. Press "Show it as it is now" again.
   - Right: nothing is chosen, since the choice was dropped. Seen: the bar says "A02 → A03" again, though the driver tapped nothing.

### For the owner to decide
I saw each of these. They may be deliberate, but could hurt a user.
- **A slow second tap passes a container that nobody inspected.** A passed container leaves the inspection list, and the next one's Ready button takes its place. Two taps 0.6 seconds apart passed two containers, though taps up to 0.35 seconds apart passed one. A tap 0.8 seconds after a colleague's mark had moved the rows also passed the wrong one. Undo shows for nine seconds.
- **A slow second tap also gets past a refused move.** On a phone's screen, two taps on "Report the move", 0.6 seconds apart, were refused for a changed stack and then accepted, with no time to read why. Drivers may learn that habit, since an offer in Best places that changed after the screen was loaded takes two reports. That's the open question in NOTES.md.
- **A container that stayed ready through a correction in an early release is still released.** With the program at 7d9ea3f, I passed a 20′ dry and corrected it to a reefer. Today's program opened that data, and loaded it onto a truck as a ready reefer. README.md names this gap. It matters only to a depot that ran that release.
- **A load that's reported by mistake can't be taken back.** On an order for 1, I reported the load and then put the container back in the yard. The order stayed finished, and its truck was refused. The clerk's only way out is to raise the quantity above what the line allowed.
- **A buried mistaken entry adds a lift to everything under it,** and its number can't be entered on the stack where it really is, until it's dug out. You've already settled that it leaves only from the top.

## 2027-01-08, at e2bcac8
A second review of the same code, which looked where the first didn't. I found three more bugs, all on the screens. The first can count a load against the wrong order. The other two are small.

### What I tried
I ran the built server, called it directly, and used it in headless Chromium with a mouse and at a phone's size with touch. Apart from what's listed further down, all of this held.
- 600 random lifts, marks, corrections, trucks and orders, from the sample yard. After each, the trucks' picks and every order's figures, as a search and its own screen get them, matched a model that I wrote from NOTES.md. Nine screens stayed open throughout, and matched freshly loaded ones at every hundredth step.
- Killing the server eight times while eight drivers loaded trucks, which lost none of 726 confirmed loads. A second server on the same data, and a journal cut in half, both refused to start.
- A viewer signing in on a clerk's browser and pressing Back, and a clerk who is demoted or disabled with Orders open. No reference was shown.
- Invitations with the mail relay down, a bad address among good ones and a restart; a withdrawn link; a changed password; and restarts with a disabled or another ADMIN_EMAIL.
- Forms for a quantity, a correction, a mark and a height limit while someone else changes the same thing; Undo from another screen and offline; a session that ends during a move; and the longest names, plates and references on a phone.
- The largest yard in a browser, with 1,000 trucks and 1,000 orders. Trucks took 2.9 seconds to open, and 1.7 to show a cancellation. The six other screens in the menu that I timed took 0.7 or less.

I didn't try a backup and restore, a full disk, or a clock that goes back.

### Bugs, worst first
1. **The truck that a driver ticked changes to another one, and the load then counts against the wrong order.**
   - Input: A01's top container is a ready NOR 20′ dry. T1 is checked in on one order for that, and T2 on another. A driver presses Load on T1's card, but loads T2, and so ticks T2. Then either of these happens, and they press "Report it loaded":
     - They look at "Out of the yard", and come back by "Load a truck".
     - The clerk checks in a third such truck, and the driver's page is reloaded.
   - Right: T2 is still ticked, as it is after a reload when no truck has come. Failing that, no truck is ticked. The driver named T2, and a load counts for good (rule 15).
   - Seen: T1 was ticked again, with no notice. The history says "Released from A01 onto truck T1", on T1's order, and T1 left the list with no container. The message afterwards names no truck, so it doesn't give the slip away.
2. **A search says "No results" for words that the rows show.**
   - Input: nine unchecked containers are listed on Inspect as "AZM 40′ reefer", tagged "Short". Search for "reefer", "AZM 40", "40′ reefer" or "short".
   - Right: those nine, as for "AZM", which is on the same line of each row. An inspector who is asked for a size that's short would conclude that there's none to inspect.
   - Seen: "No results" each time. So too for "Lift driver" or "Gate clerk" on People, though "clerk" works, and for "closed" on Setup.
3. **A link in a note breaks a container's screen on a phone.**
   - Input: mark a container damaged, with the note `Hole in roof, see https://photos.example.com/share/AF1QipN3xk9Zt7LwQe2RbVd8HcYs5JmUa0GfTo4KpXi6`. Open its screen at 390 by 800.
   - Right: the note wraps, and the menu stays at the bottom.
   - Seen: the note runs off the edge, the page becomes 666 wide, and the menu is 500 pixels below the bottom of the screen.

### For the owner to decide
- **Nothing shows which order a waiting truck is on.** A truck that takes two containers is checked in twice. With KX71 on two orders for one line and size, its two cards name no order, and the driver is asked to choose between "KX71" and "KX71". An order's screen counts its waiting trucks, but doesn't name them. So if the truck takes only one, the driver and the clerk have only the order of check-in to tell which to load and which to cancel.
- **An arrival's typing survives a reload only while the yard is still.** After someone else's arrival on another stack, a reload emptied the number, the line and the size. A notice quoted the number. In a busy yard that will be the usual case.
- **A slow second press removes a second line.** Setup removes an unused line without asking, and two presses 0.6 seconds apart removed its neighbor too. It can be added again. This is the first review's slow second tap, on another screen.
