# Reviews

## 2027-01-09, of commit 24fc5a6
Three small bugs. Nothing that I tried lost a pair, passed a wash limit or let anyone past their role.

**What I tried.**
- On the built server: "Run again" by a visitor and by each role that may not; 3,000 random presses, six at a time, checking the figures and each wash's pairs after every six; a kill and a restart; both older laundries; two managers who demote each other together; and odd names. Also 3,000 orders, and 1,000,000 pairs with 200 notes combined and split 20 times. Their board and order's screen opened in under 3 seconds.
- In scenes and Chromium: late, repeated and lost presses, outages, hidden tabs, and dialogs that someone else overtakes; mixes of running again, splitting and combining; odd counts in English and German; odd dates and addresses; and screens from 320 to 1,280 wide.

### Bugs, worst first
Each starts from order 101, with 200 pairs in batches of 100 and a limit of 5 washes.

1. **A late Start begins a wash that it wasn't pressed for.**
   - Input: batch 2 is waiting for wash 1. A washer presses Start, and the request is delayed by 8 seconds. Meanwhile another starts batch 2, runs it again and puts it back.
   - Right: the Start is refused, the washer is told, and the batch stays waiting for wash 2. NOTES.md says "A press is refused if the wash that it was meant for has since been put back or run again", and README.md called that proved of starting too.
   - Seen: it's accepted with no message, from the floor and from the batch's screen. Batch 2 is in a machine on wash 2, started by the first washer. A late Start is also accepted after just a start and a put back.

2. **Finish is refused on a screen that's up to date.**
   - Input: batch 1 is in a machine, and a washer has its screen open. It's put back, by them or by anyone, and a minute later another washer starts it again. The screen shows both changes. After 40 minutes, the first washer presses Finish.
   - Right: it's finished. The ticket says "Finish stays one press", and NOTES.md has rule 14, and says that a press "made once the screen shows the next wash is for that wash".
   - Seen: "That wasn't saved, because this has changed since you opened it", and the batch stays in the machine until a second press. Put back does the same. So does Finish on the floor, if the tab was hidden during the put back and the start, as on a phone that's asleep.

3. **On a phone, a batch's screen cuts off when it was run again.**
   - Input: a washer called Maria Guadalupe Hernandez runs batch 1 again at 9:40 and at 10:20. Open its screen at 390 by 664.
   - Right: both times can be read. The ticket says "The batch's screen says who ran it again and when, for each time", and case 2 asks for both.
   - Seen: both lines read "Run again by Maria Guadalupe Hernandez, Mar 1, 20…". For Christopher Williams, AM is lost at that width, and the whole time at 360.

### For the owner to decide
- **Should a batch that was run again be open to a recount until it's first divided?** It's a rewash, as the ticket asks, though no inspector has counted it yet. If a batch of 100 turns out to hold 102, both the recount and a division of 102 are refused. If it holds 98, two pairs that never arrived have to be recorded as spoiled.
- **Should Finish ask, just after someone else has run the batch again?** A washer who presses it one second after that finishes the new wash, with no question and no undo. The pairs are then charged a wash that they never had. NOTES.md allows this, to keep Finish one press.
- **Should combining be refused if the chosen batches have all moved to another wash?** With the dialog open on "Wash 1 of 5", both chosen batches were run again and put back. They were combined on wash 2, and the message didn't say so. If only one had moved, the refusal didn't name it. Rule 18 covers only a batch's stage and size.
- **May a batch be run again on its last wash?** That's NOTES.md's open question. Refusing it fits SPEC.md.

README.md names two more gaps, which earlier tickets chose to keep. Inviting someone again does undo a role that was given in between. I didn't time the floor on a slow phone again.
