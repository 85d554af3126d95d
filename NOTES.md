# Notes

## Open questions
None.

## Rules that always hold

### The pairs
1. An order's passed, spoiled and unfinished pairs add up to the number received, and each of those figures is what its batches add up to, with no pair counted twice.
2. No batch goes back or is run again beyond its order's wash limit, even if the limit is changed later. The limit counts the first wash, so a limit of 3 is one wash and two rewashes.
3. A batch is divided only once, and only after its wash, even if two inspectors submit together. A saved division isn't corrected or changed, even by a recount that arrives with it.
4. Dividing a batch accounts for every pair in it. The inspector enters all three counts, and they have to add up to the batch as it is when they arrive.
5. Pairs that an inspector sends back form one new batch, which carries their wash count.
6. An order can take as many more losses as it has pairs that aren't spoiled, less the number required. When that falls below zero, everyone is warned that it can't be filled.
7. The tightest orders come first, which are those with the fewest pairs to spare. Filled orders go last.

### The people
| | Sees the orders and batches | Enters and changes orders | Starts and finishes washes, and runs batches again | Combines and splits batches | Divides batches | Invites people, gives out roles and changes names |
|-|-|-|-|-|-|-|
| Newcomer | | | | | | |
| Washer | yes | | yes | yes | | |
| Inspector | yes | | | | yes | |
| Planner | yes | yes | | yes | | |
| Manager | yes | yes | yes | yes | yes | yes |

8. Anyone can create an account, but they're a newcomer, and see nothing of the laundry until a manager gives them a role.
9. Work stays with the account that did it, and is shown under that account's present name. Only a manager changes a name.
10. Only managers see email addresses.

### The inspector's boxes
11. No button ever drops a count that was typed, or takes one that it can't read for 0. The exception is "Discard", which is offered on coming back to unsaved counts.
12. The division that's saved is the one that the three boxes showed when the button was pressed.

### Presses
13. Nobody's role or access is changed from a menu that's out of date. If the person's role, or whether they're disabled, isn't as it was when the menu was opened, the press saves nothing and the manager is told, even if it was already on its way.
14. Work on the floor is accepted whenever the person's duty, the batch's stage, the order and the limits allow it, unless their screen is out of date or rule 21 holds it up.

### Combining and splitting
15. Combining and splitting never gain or lose a pair, move one to another order, or change how many washes it has had. So an order's figures, standing and "Wash by wash" stay as they were.
16. Every unfinished pair is in exactly one batch that's waiting, in a machine or waiting for an inspector, even when two people act together.
17. A batch that was combined or split is **replaced** for good. It can't be started, recounted, combined or split.
18. If a chosen batch is no longer waiting when the press arrives, or isn't the size that was shown, nothing is saved, and the person is told which batch changed.

### Running a batch again
19. Running a batch again never gains or loses a pair. Its order's figures and history stay as they were.
20. It adds just one wash, even if the press is sent twice or two washers press together.

### Start, Put back and Finish
21. In the second after a screen shows its own change, no press of these there saves anything.
22. They act only on the wash that they were pressed for. On an up-to-date screen that has been still for a second, one press is enough.

### What can be read
23. From 360 to 1,920 wide, no address on People is cut off, and no name hides the time beside it.

## Other rules
- An order is **tight** if losing one in twenty of its unfinished pairs would leave it short, and **filled** once enough have passed.
- Orders with the same number to spare go by due date, with undated ones last, and then oldest first.
- An order may be entered with fewer pairs than are required, or with a due date that has passed. It's overdue from the day after that date, by the reader's calendar, unless it's filled or closed.
- Pairs are loaded into full batches, and one more for what's left. A delivery makes at most 200 batches, an order has at most 1,000,000 pairs, and a wash limit is from 1 to 20.
- Orders are numbered from 101 and batches from 1, and no number is used twice.
- A wash is started and then finished, by any washer. One that was started by mistake can be put back, and doesn't count. Finishing can't be undone. A Finish, Put back or "Run again" is refused if its wash has since been put back or run again, even if the batch is in a machine. A Start is refused if the batch has since been run again, but not if it was only started and put back. A press that's made once the screen shows the next wash is for that wash.
- Rule 21's second follows any change that was saved from that screen in that tab, including a split, a combining, a recount or "Run again". It doesn't hold up those four, and a press that's refused doesn't lengthen it. A press that's made while an earlier one is still on its way waits its turn.
- A batch that's in a machine can be **run again**, unless it's on its last wash, where the button isn't offered. The washer is asked first, and their answer is for the wash that they were asked about. That wash is over, and the next one is started by them at once. The batch keeps its number, its pairs and its notes.
- From then on it's an ordinary rewash, queued since it was run again. Putting it back leaves it waiting for the wash that was under way.
- "Wash by wash" shows its pairs as sent back from each earlier wash, and its screen says who ran it again and when, each time. Both still do once it's divided, combined or split.
- Within an order, the floor lists the batches that have had the most washes first, then the longest queued, and then the lowest number. Batches that a search finds by a number come before them.
- From 2 to 200 waiting batches of one open order, all on the same wash, can be combined into one. A waiting batch can be split at any size below its own, and is loaded as a delivery is, into 200 batches at most.
- The new batches take the next numbers, and whoever made them is told those. They're ordinary batches, on the same wash as the old ones, and queued since the earliest of them.
- The dialogs for combining and splitting keep the batches and sizes that they opened with. After a refusal because one has changed, they show the present ones, and can be pressed again. The message with the new numbers stays until it's dismissed or a newer one takes its place, and is out of sight while any dialog is open.
- Each new batch shows every note that the old ones showed, once, with the number of the batch whose division it came from. Pairs that are sent back again carry only the new note. The floor shows the first three notes, and links to the rest.
- A replaced batch keeps its screen, which says who replaced it and when, and links to the new batches, or shows one as removed. Those link back. A late Start for it names the batches that its pairs went straight into, even if those have since been replaced too.
- Searching the floor for a replaced batch finds the undivided ones that took its place, through any number of combinings and splits, but not past a division.
- A search takes a number alone or with its label, as in "Batch 7" on the floor, or "Order 101" there and in All orders.
- An inspector's empty box means 0, and `08` is a count. So is `1,200`, unless the browser's language uses a comma for decimals. A box that holds anything but a count keeps it, and says what's wanted. Until it's retyped, its own plus and minus, every "The rest" and "Divide the batch" are disabled, and the form doesn't say how many are left or what the order will have to spare.
- Each box shows the largest count whole, with its buttons in sight, from 360 wide.
- The message about a wrong total goes as soon as a count or the batch's size changes. On a first wash, it says to ask a planner for a recount.
- An inspector's unsaved counts and note are kept on their device, for that batch and their account, and are back after a link or a reload.
- If a planner lowers the wash limit so that a batch can't go back, its Wash again box goes. Whatever was in it isn't counted, and stops nothing.
- An inspector is asked to confirm a division that would make an order short. That goes by the order as it is when their counts arrive, and not as their screen showed it. Their note goes with the pairs that are sent back.
- A planner can receive more pairs for an order, and change its terms. The wash limit can't go below a wash that some pairs have already been sent to.
- A planner can recount a batch before its first wash starts, or once that has finished and until the batch is divided. A batch that's in a machine, is divided or is a rewash can't be recounted.
- A recount corrects the pairs received and unfinished, and may make the order short with no question asked. A count of 0 removes an unwashed batch. A washed one needs at least 1, and stays washed, by the same washer at the same time.
- After a recount, an inspector's open form shows the new size, and keeps their counts and note.
- An order is never deleted. A planner can close it at any time, even with pairs unfinished. It then leaves the board and the floor, and nothing can be done to it or its batches until it's reopened. Close goes by the order's terms, figures and history as they were when the planner was asked, and is refused if those have changed since.
- Each thing that a planner does to an order is kept in its history, and so is each combining or split, whoever did it.
- A manager can change anyone's name, including their own, but can't change their own role or disable themselves. A name isn't blank and has up to 100 characters, and two people may share one. The bar at the top shortens a long one.
