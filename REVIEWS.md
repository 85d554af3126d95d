# Reviews

## 2027-01-09, of commit 24fc5a6
Three small bugs. Nothing that I tried lost a pair, passed a wash limit or let anyone past their role.

**What I tried.**
- On the built server: "Run again" by a visitor and by each role that may not; 3,000 random presses, six at a time, checking the figures and each wash's pairs after every six; a kill and a restart; both older laundries; two managers who demote each other together; and odd names. Also 3,000 orders, and 1,000,000 pairs with 200 notes combined and split 20 times. Their board and order's screen opened in under 3 seconds.
- In scenes and Chromium: late, repeated and lost presses, outages, hidden tabs, and dialogs that someone else overtakes; mixes of running again, splitting and combining; odd counts in English and German; odd dates and addresses; and screens from 320 to 1,280 wide.

### Bugs, worst first
Each starts from order 101, with 200 pairs in batches of 100 and a limit of 5 washes.

1. **A late Start begins a wash that it wasn't pressed for.**
   - Input: batch 2 is waiting for wash 1. A washer presses Start, and the request is delayed by 8 seconds. Meanwhile another starts batch 2, runs it again and puts it back.
   - Right: the Start is refused, the washer is told, and the batch stays waiting for wash 2. NOTES.md says "A press is refused if the wash that it was meant for has since been put back or run again", and README.md called that proved of starting too.
   - Seen: it's accepted with no message, from the floor and from the batch's screen. Batch 2 is in a machine on wash 2, started by the first washer. A late Start is also accepted after just a start and a put back.

2. **Finish is refused on a screen that's up to date.**
   - Input: batch 1 is in a machine, and a washer has its screen open. It's put back, by them or by anyone, and a minute later another washer starts it again. The screen shows both changes. After 40 minutes, the first washer presses Finish.
   - Right: it's finished. The ticket says "Finish stays one press", and NOTES.md has rule 14, and says that a press "made once the screen shows the next wash is for that wash".
   - Seen: "That wasn't saved, because this has changed since you opened it", and the batch stays in the machine until a second press. Put back does the same. So does Finish on the floor, if the tab was hidden during the put back and the start, as on a phone that's asleep.

3. **On a phone, a batch's screen cuts off when it was run again.**
   - Input: a washer called Maria Guadalupe Hernandez runs batch 1 again at 9:40 and at 10:20. Open its screen at 390 by 664.
   - Right: both times can be read. The ticket says "The batch's screen says who ran it again and when, for each time", and case 2 asks for both.
   - Seen: both lines read "Run again by Maria Guadalupe Hernandez, Mar 1, 20…". For Christopher Williams, AM is lost at that width, and the whole time at 360.

### For the owner to decide
- **Should a batch that was run again be open to a recount until it's first divided?** It's a rewash, as the ticket asks, though no inspector has counted it yet. If a batch of 100 turns out to hold 102, both the recount and a division of 102 are refused. If it holds 98, two pairs that never arrived have to be recorded as spoiled.
- **Should Finish ask, just after someone else has run the batch again?** A washer who presses it one second after that finishes the new wash, with no question and no undo. The pairs are then charged a wash that they never had. NOTES.md allows this, to keep Finish one press.
- **Should combining be refused if the chosen batches have all moved to another wash?** With the dialog open on "Wash 1 of 5", both chosen batches were run again and put back. They were combined on wash 2, and the message didn't say so. If only one had moved, the refusal didn't name it. Rule 18 covers only a batch's stage and size.
- **May a batch be run again on its last wash?** That's NOTES.md's open question. Refusing it fits SPEC.md.

README.md names two more gaps, which earlier tickets chose to keep. Inviting someone again does undo a role that was given in between. I didn't time the floor on a slow phone again.

## 2027-01-09, a second review, of commit cdbfcbe
Three more bugs, all on the page. Nothing that I tried lost a pair, passed a wash limit or let anyone past their role. The code is as it was for the review above, so its bugs and questions still stand.

**What I tried,** where that review didn't.
- In Chromium, on the built server: second taps, a held Enter, and rows that someone else's change moves; half-typed dates; typing before the script has come; time zones; Back after signing out; and People, All orders and an order's screen at several widths.
- Accounts: invitations that are repeated, late, withdrawn, disabled or accepted under an open menu; inviting or joining with an address that's taken; ADMIN_EMAIL set to a washer's address; and 1,000 people.
- An inspector's unsaved counts: across a closed order, a sign-out, a closed tab, an outage and a second device. Also their buttons in five more languages, a question that's overtaken, and two planners' edits and recounts.
- The data folder: shared by two servers, linked, missing, and with its log cut short, emptied, removed or altered. The server refused each damaged log, apart from a torn last line, which it set aside with a warning.
- 216,600 batches, with a restart in under a second. An order with 16,600 of them took 9 seconds to open. With Chromium slowed four times, the link to a floor with 2,000 in the machines took 4.
- Not tried: backups, since `stet deploy docker` can't run with this toolchain, and a session's expiry after 30 days.

### Bugs, worst first
Each starts from order 101, with 200 pairs in batches of 100 and a limit of 5 washes.

1. **Pressing Finish twice finishes the next batch too.**
   - Input: batches 1 and 2 are both in machines. On the floor, a washer presses Finish for batch 1, and the request takes 1.5 seconds. They press the same spot again, 1.6 seconds after the first time.
   - Right: just batch 1 is finished, and batch 2 stays in its machine. Finishing can't be undone, and the washer had no time to see batch 2's button, which came under their finger a tenth of a second earlier. When someone else's Finish moves the rows in that way, the page does refuse the press and say why.
   - Seen: both are finished, with no message, by touch and by mouse. Batch 2 is recorded as washed and goes to the inspector, and can't be put back or run again. On a fast network, two presses 0.6 seconds apart do the same.
   - Likewise, two presses on Start start two batches. On a batch's own screen, on a tablet 820 wide, two taps on Start start the wash and then finish it.
   - In a scene: start batch 2 after `one_in_a_machine()`, open the washer's floor, and wait 2 seconds. Then `point_at("Finish batch 1", 30.0, 15.0)`, set `:late_request(1500ms)`, and do `pointer_down` and `pointer_up` twice, 1600ms apart.

2. **People cuts off addresses, so a stranger's row can look just like a colleague's.**
   - Input: two newcomers join as Maria Hernandez, from maria.hernandez@harbordenim.example.com and maria.hernandez@harbordenim.example.net. A manager opens People to give the real one a role.
   - Right: each address can be read in full. Anyone can join under any name, so the address is all that tells the manager whom they're letting in.
   - Seen: at 1,280 and 1,920 wide, both rows read "maria.hernandez@harbordenim.…". At 820 they read "maria.hernande…", and even manager@example.com is cut off. Hovering shows no more, and the menu gives the role in one press without naming anyone. The whole address is only in the dialog for changing a name, or on a screen as narrow as a phone's.

3. **On a tablet, an order's history runs off the side of the page.**
   - Input: the order was entered by a planner called Maria Guadalupe Hernandez. Open its screen at 1,024 or 768 wide.
   - Right: the history fits the page, as it does at 390 wide, or for a name as short as Manager.
   - Seen: the line with the name doesn't wrap, so its time is past the right edge. The whole page scrolls sideways, by 55 pixels at 1,024 and 105 at 768. For Christopher Williams it's 7 and 58.

### For the owner to decide
- **Should Close work the first time, on a screen that's up to date?** A planner left an order's screen open, and an inspector divided a batch. After 40 minutes the planner pressed Close and confirmed, and got "That wasn't saved, because this has changed since you opened it". README.md allows a screen to stop such a press, but the question already gives the present figures, and closing can be undone.
- **Should an inspector who has counted nothing be told that someone got there first?** One who opened a batch while it was waiting, and typed nothing, was later warned "Manager divided this batch first. These are their counts, and not yours."
