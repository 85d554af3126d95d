# Notes

## Rules that always hold
1. **No pair is gained or lost.** An order's passed, spoiled and unfinished pairs add up to the number received, and each of those figures is what its batches add up to. Every unfinished pair is in exactly one batch that's waiting, in a machine or waiting for an inspector, even when two people act together. So combining, splitting or running again never changes an order's figures or standing, or moves a pair to another order.
2. **No batch goes beyond its order's wash limit,** even if the limit is changed later. The limit counts the first wash, so a limit of 3 is one wash and two rewashes.
3. **A batch is divided only once,** and only after its wash, even if two inspectors submit together. The inspector enters all three counts, which have to add up to the batch as it is when they arrive. A saved division is never changed, even by a recount that arrives with it.
4. **Pairs keep count of their washes.** Those that an inspector sends back form one new batch, a wash further on. Running a batch again adds just one wash, even if the press is sent twice or two washers press together. Combining and splitting add none.
5. **A batch that was combined or split is replaced for good.** It can't be started, recounted, combined or split.
6. **An order can take as many more losses as it has pairs that aren't spoiled, less the number required.** When that falls below zero, everyone is warned that it can't be filled. Orders with the fewest to spare come first, and filled ones last.
7. **Each of these presses acts only on what it was pressed for.** If that has changed by the time the press arrives, nothing is saved, and the person is told. Otherwise one press is enough, whenever the person's duty, the batch's stage, the order and the limits allow it, except in the second after a screen's own change (README.md).

   | Press | It's refused if |
   |-|-|
   | Start | the batch has been run again since it was shown, but not if it was only started and put back |
   | Finish, Put back | the wash that was shown has been put back or run again, even if the batch is in a machine now |
   | Run again | the same has happened to the wash that the washer was asked about |
   | Combine, Split | a chosen batch is no longer waiting, or isn't the size that was shown. The refusal says which |
   | Close, Reopen | the order's terms, figures or history have changed since the planner was asked, or pressed Reopen |
   | An item of a menu on People | the person's role, or whether they're disabled, has changed since the menu was opened |

8. **What an inspector types is what's saved.** The division is the one that the three boxes showed when the button was pressed. No button drops a typed count, or takes one that it can't read for 0. The exception is "Discard", which is offered on coming back to unsaved counts.
9. **Each role does only its own work.** Anyone can create an account, but they're a newcomer until a manager gives them a role.

   | | Newcomer | Washer | Inspector | Planner | Manager |
   |-|-|-|-|-|-|
   | Sees the orders and batches | | yes | yes | yes | yes |
   | Enters and changes orders | | | | yes | yes |
   | Starts and finishes washes, and runs batches again | | yes | | | yes |
   | Combines and splits batches | | yes | | yes | yes |
   | Divides batches | | | yes | | yes |
   | Invites people, gives out roles, changes names and sees email addresses | | | | | yes |

10. **Work stays with the account that did it,** and is shown under that account's present name.
11. **What people have to read is shown whole,** from 360 to 1,920 wide. No address on People is cut off, no name hides the time beside it, and each of an inspector's boxes shows the largest count, with its buttons in sight.

## Other rules

### Orders
- An order is **tight** if losing one in twenty of its unfinished pairs would leave it short, and **filled** once enough have passed.
- An order may be entered with fewer pairs than are required, or with a due date that has passed. It's overdue from the day after that date, by the reader's calendar, unless it's filled or closed.
- Pairs are loaded into full batches, and one more for what's left. A delivery makes at most 200 batches, an order has at most 1,000,000 pairs, and a wash limit is from 1 to 20.
- Orders are numbered from 101 and batches from 1, and no number is used twice.
- A planner can receive more pairs for an order, and change its terms. The wash limit can't go below a wash that some pairs have already been sent to.
- An order is never deleted. A planner can close it at any time, even with pairs unfinished. It then leaves the board and the floor, and nothing can be done to it or its batches until it's reopened.
- An order's history has each change that a planner makes, and each combining or split, whoever did it. Work in the machines, including "Run again", and divisions add nothing to it.

### Recounting
- A batch can be recounted before its first wash starts, or once that has finished and until it's divided. A rewash can't be, and that includes a batch that was run again.
- A recount corrects the pairs received and unfinished, and may make the order short with no question asked. A count of 0 removes an unwashed batch. A washed one needs at least 1, and stays washed, by the same washer at the same time.

### Washing
- Any washer can finish a wash, and that can't be undone. One that was started by mistake can be put back, and doesn't count.
- "Run again" asks first, and isn't offered on a last wash. It ends the wash that's under way, and starts the next at once, under the name of whoever pressed. The batch keeps its number, its pairs and its notes.
- From then on it's an ordinary rewash, queued since it was run again. Putting it back leaves it waiting for the wash that was under way.
- "Wash by wash" shows its pairs as sent back from each earlier wash, and its screen says who ran it again and when, each time. Both still do once it's divided, combined or split.
- A press that's made while an earlier one is still on its way waits its turn.

### Combining and splitting
- From 2 to 200 waiting batches of one open order, all on the same wash, can be combined into one. A waiting batch can be split at any size below its own, and is loaded as a delivery is, into 200 batches at most.
- The new batches take the next numbers. They're ordinary batches, queued since the earliest of the old ones, and "Wash by wash" stays as it was.
- Whoever made them is told their numbers. That message stays until it's dismissed or a newer one takes its place, and is out of sight while any dialog is open.
- The two dialogs keep the batches and sizes that they opened with. After a refusal because one has changed, they show the present ones, and can be pressed again.
- Each new batch shows every note that the old ones showed, once, with the number of the batch whose division it came from. Pairs that are sent back again carry only the new note. The floor shows the first three notes, and links to the rest.
- A replaced batch keeps its screen, which says who replaced it and when, and links to the new batches, or shows one as removed. Those link back. A late Start for it names the batches that its pairs went straight into, even if those have since been replaced too.

### Dividing
- An empty box means 0, and `08` is a count. So is `1,200`, unless the browser's language uses a comma for decimals.
- A box that holds anything but a count keeps it, and says what's wanted. Until it's retyped, its own plus and minus, every "The rest" and "Divide the batch" are disabled, and the form doesn't say how many are left or what the order will have to spare.
- The message about a wrong total goes as soon as a count or the batch's size changes. On a first wash, it says to ask a planner for a recount.
- Unsaved counts and a note are kept on the inspector's device, for that batch and their account, and are back after a link or a reload. After a recount, an open form keeps them and shows the new size.
- If a planner lowers the wash limit so that a batch can't go back, its Wash again box goes. Whatever was in it isn't counted, and stops nothing.
- An inspector is asked to confirm a division that would make an order short. That goes by the order as it is when their counts arrive, and not as their screen showed it.
- An inspector's note goes with the pairs that are sent back.

### Searching
- A search takes a number alone or with its label, as in "Batch 7" on the floor, or "Order 101" there and in All orders. A batch that's found by its number comes first within its order.
- Searching the floor for a replaced batch finds the undivided ones that took its place, through any number of combinings and splits, but not past a division.

### People
- A manager can change anyone's name, including their own, but can't change their own role or disable themselves.
- A name isn't blank and has up to 100 characters, and two people may share one. The bar at the top shortens a long one.
