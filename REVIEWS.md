# Reviews

## 2027-01-08, at 3cc4f3e
I found three small bugs, all on the screens. None loses data, saves a wrong change or shows anyone what isn't theirs.

### What I tried
I ran the built server, called it directly, and used it in headless Chromium with a mouse and at a phone's size with touch.
- 250 random lifts, marks, corrections and height limits. After each, an open arrival, an open move and a viewer's board totals matched a model that I wrote from the ticket.
- 18,018 containers, with ten screens open and a lift every second. Best places followed within 0.4 seconds.
- A stranger, a viewer and a driver calling queries; inviting a member again; a disabled invitation; eight check-ins at once for an order's last place; one number arriving on seven stacks at once.
- Restarts, a 45-second outage during a move, a connection that dies silently, Back, reloads, double presses, a tap just as a list changes, Undo twice, and odd addresses, plates and references.

### Bugs, worst first
1. **After a connection dies silently, Best places is wrong for about half a minute, with no warning.**
   - Input: A03 holds three NOR 20′ dry containers and is four high. A driver fills in such an arrival, and is offered A03 first. Their open connections then stop carrying data without closing, as can happen on a yard's Wi-Fi, though new ones work. I did that with a proxy. Another driver fills A03.
   - Right: A03 leaves the list within five seconds, as NOTES.md and the ticket say, or else the screen says that it's behind.
   - Seen: the full A03 was offered for 27 seconds, and no notice came. `stet doc WEB.Live` describes this delay. When the server is stopped instead, the screen does warn.
2. **A mark from the inspection list is treated as unsaved for nine seconds after it's been saved.**
   - Input: on Inspect, press Ready. While the message with Undo shows, reload the page, or press Sign out.
   - Right: the page reloads or signs out at once, as it does after a mark on a container's own screen, since the mark has been saved.
   - Seen: a reload asks whether to leave, and then says "Your last change may not have been saved before you left. Please check." Sign out takes nine seconds, and says "Please keep this page open while your changes are sent."
3. **A move's chosen stack is dropped, and comes back, at times that NOTES.md rules out.** It says that a choice is dropped only when the screen is loaded again and shows that the stack can't take the container.
   - Input: open a move, choose a stack, and press "Onto a truck" and then "Onto a stack".
   - Right: the stack is still chosen. Seen: "Tap the stack that it goes on."
   - Input: open a move of A02's container, and choose A03, which has one place left. Someone fills A03. Press "Show it as it is now", which rightly drops the choice. Someone then takes A03's top container off, and marks the one on A02. Press "Show it as it is now" again.
   - Right: nothing is chosen, since the choice was dropped. Seen: the bar says "A02 → A03" again, though the driver tapped nothing.

### For the owner to decide
I saw each of these. They may be deliberate, but could hurt a user.
- **A slow second tap passes a container that nobody inspected.** A passed container leaves the inspection list, and the next one's Ready button takes its place. Two taps 0.6 seconds apart passed two containers, though taps up to 0.35 seconds apart passed one. A tap 0.8 seconds after a colleague's mark had moved the rows also passed the wrong one. Undo shows for nine seconds.
- **A slow second tap also gets past a refused move.** On a phone's screen, two taps on "Report the move", 0.6 seconds apart, were refused for a changed stack and then accepted, with no time to read why. Drivers may learn that habit, since an offer in Best places that changed after the screen was loaded takes two reports. That's the open question in NOTES.md.
- **A container that stayed ready through a correction in an early release is still released.** With the program at 7d9ea3f, I passed a 20′ dry and corrected it to a reefer. Today's program opened that data, and loaded it onto a truck as a ready reefer. README.md names this gap. It matters only to a depot that ran that release.
- **A load that's reported by mistake can't be taken back.** On an order for 1, I reported the load and then put the container back in the yard. The order stayed finished, and its truck was refused. The clerk's only way out is to raise the quantity above what the line allowed.
- **A buried mistaken entry adds a lift to everything under it,** and its number can't be entered on the stack where it really is, until it's dug out. You've already settled that it leaves only from the top.
