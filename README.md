# Back Through the Wash

A board for a denim laundry. Planners enter orders, washers take batches through the machines, and inspectors divide each batch into pairs that pass, go back or are spoiled. The board shows how many more losses each order can take, puts the tightest first, and warns when one can no longer be filled. Every screen follows other people's changes as they happen.

## Starting it

    ADMIN_EMAIL=you@example.com ADMIN_PASSWORD=a-long-password stet run --watch

Open http://127.0.0.1:8081 and sign in. That account is a manager, who can do every job, so you can enter an order, wash a batch and divide it straight away. Invite the others from People, or let them join and then give them a role. `stet run` prints the mail that it would send. It and the tests need Node 22.15 or later.

If a batch was miscounted, a planner can recount it from its screen, before its first wash or while it waits to be inspected after that wash. A rewash can't be recounted, and that includes a batch that was run again, so count a pair that's missing from one as spoiled.

To fit the machines, a washer, a planner or a manager can press Split beside a waiting batch on the floor, or "Combine batches" under its order. The new batches get new numbers, and searching the floor for an old one finds them.

If a whole load is still too dark, a washer or a manager can press "Run again" beside Finish, unless it's on its last wash. The batch stays in the machine and keeps its number.

For one second after the floor or a batch's screen shows a change that was saved from it, its Start, Put back and Finish save nothing, and say why. A second tap may have landed on a button that the first one moved. That follows any change, including a split, a combining, a recount or "Run again", but it doesn't hold up those four, and a press that's refused doesn't lengthen it. Other tabs and other people's screens aren't held up.

Managers can demote or disable each other, and change anyone's name with the pencil on People. [NOTES.md](NOTES.md) has the rules, and who may do what.

## What's proved
The proofs cover the server and the arithmetic in share/. What the screens show, ask and send is only tested, and a screen may stop a press that the server would accept. The proofs take Stet's store and sign-in on trust, and say nothing of a request that fails with an internal error.

**No change to the laundry breaks these,** even a kind that's added later. The server also checks them each time. What another version saved is only checked when this one first starts, and only for its figures, washes and batch numbers.
- An order's received, passed, spoiled and unfinished pairs are each what its batches add up to. The unfinished pairs are those in batches that are waiting, in a machine or waiting for an inspector. The server checks as it runs that passed, spoiled and unfinished add up to received.
- A batch is divided only after its wash, and only once. Pairs that an inspector sends back are all in one new batch of the same order, one wash further on.
- A batch's wash only changes when a washer or a manager runs it again in its machine. It goes up by one, the batch keeps its pairs and its order, and who did it and when is recorded and never rewritten.
- Only a waiting batch is combined or split, and it never changes again. The batches that replace it are new, and have its order and its wash. The order's terms and figures stay as they are, and its history gains one line, which names just those batches.
- No batch goes beyond its order's wash limit. It's proved that none is past the highest wash that its order records, and the server checks that figure against the limit as it runs.
- No order is removed, and no batch's number is used twice, even after a recount has removed the batch.
- Only a planner enters, changes or closes an order, only a washer starts or finishes a wash, only one of those two combines or splits batches, and only an inspector divides a batch. A manager may do them all. Nothing is recorded under another person's account.
- Only a manager changes or removes a name.
- A batch's count is only changed by a planner or a manager, and never while it's in a machine, once it's divided or if it's a rewash. A washed batch isn't removed, and keeps its washer and time.
- A closed order's terms, figures and batches stay as they are, and it gains no batch.
- Each of a planner's changes adds one line to the order's history, which tells what changed. No line is added without a change, and none is rewritten.

**Each of today's changes to an order or a batch saves what it was sent,** and changes no other order or batch.
- A new order has the terms and the number of pairs that were entered. A delivery adds just its pairs, in full batches and one more for what's left.
- An edit changes just the terms, a recount just that batch and the pairs received and unfinished, and closing or reopening just that.
- Starting, putting back or finishing a wash moves just that batch. A division has the inspector's counts and note, and a second one is refused.
- Running a batch again starts its next wash, under the name of whoever pressed. The order's figures and history stay as they are. A second press for the same wash is refused, however soon it comes.
- Combining replaces just the chosen batches, with one that holds all their pairs. A split replaces just its batch, with full ones and one more for what's left. The new batches take the next numbers, which are the ones in the reply, and are queued since the earliest of the old ones.
- No division makes an order short unless it's marked as confirmed.
- An order is only closed or reopened if it's still as the planner saw it.

**The server accepts the work that's allowed.**
- Starting, putting back, finishing, running again and dividing are accepted exactly when the person has that duty, the order is open, the batch is at the right stage, and the counts, the wash limit and any confirmation allow it. The one exception is the next rule.
- A Start, Put back, Finish or "Run again" that names an earlier wash is refused. A Start is still accepted if its wash was only started and put back meanwhile. That the page names the wash that it showed is only tested.
- Combining and splitting are accepted exactly when the person has that duty, the order is open, and each chosen batch is waiting and is the size that the request says. Combining also takes from 2 to 200 different batches of one order and one wash, and a split has to make from 2 to 200. That a refusal names the batch that changed is only tested.
- A planner's change is accepted whenever it's allowed, unless their screen is out of date. That's proved of the code that saves it, and only tested of the request as a whole.

**A manager's changes on People.**
- A press in someone's menu is refused if their role, or whether they're disabled, is no longer as the manager saw it. That an accepted press gives the chosen role, or disables, enables or withdraws that person, is only tested. An invitation isn't covered: inviting someone again before they accept sets their name and role afresh.
- Changing a name saves the one that was sent, and changes no other name, and no order, batch or history.

**The server's answers match what's saved.**
- Anyone with a role gets the board. It has every open order once, with its saved terms and figures, and no others.
- Filled orders come last. Otherwise those with the fewest to spare come first, then those due first, with undated ones last, and then the oldest.
- The count of short orders is the number on the board that couldn't be filled even if all that's unfinished passed.
- The floor has the board's orders in the same order. Each has all its batches that aren't divided or replaced, once, with their saved pairs, wash and stage. The most washed come first, then the longest queued, and then the lowest number. An order's or a batch's own screen gets its saved figures too. That the floor and those two screens always get an answer is only tested.
- A newcomer's request about orders or batches is refused, in the same words whatever the laundry holds. That covers each of today's requests, which src/privacy.stet lists, but not how long a refusal takes.

**The arithmetic is right.**
- An inspector's counts are found valid exactly when they add up, and send nothing back from a last wash.
- The number of pairs to spare is exactly how many more can be lost. An order is called short, tight, on track or filled exactly as NOTES.md says, including the one in twenty for "Tight".

## What's checked as it runs
- Three rules are part of the saved types, so they're checked whenever a row is made or read: passed, spoiled and unfinished add up to received, a division counts every pair in its batch, and an order's highest wash is within its limit.
- Only a manager can set someone else's name. That's checked on every change.

## What's only tested
- Everything that the screens show and send, including that they work out each order's standing from the right figures.
- The second in which a screen takes no Start, Put back or Finish. It's tested with random presses at any pace, after each kind of change, on slow and lossy networks, and with a finger or a mouse that stays on one spot.
- That one Start, Put back, Finish, Close or Reopen is enough on an up-to-date screen, after random changes by other people, with the tab showing or hidden.
- That no address on People is cut off, no name hides the time beside it, and an inspector's boxes show all of 1,000,000. That's measured in Chromium, at 22 widths from 360 to 1,920.
- That no button drops a typed count or takes a typo for 0, and that the counts sent to the server are those in the inspector's boxes. Random typing and pressing is compared with a model of the boxes, on a first wash, on a last one, while a planner changes the limit or recounts the batch, and across links and reloads. The model also says when the message about a wrong total is shown.
- Which notes a combined or split batch carries, the links between old and new batches, and that "Wash by wash" stays as it was.
- How "Wash by wash" counts a batch that was run again, and the list of who did that on its screen.
- That laundries saved by earlier versions still open. test/support/old_laundry is from before combining and splitting, and washing_laundry from before "Run again".
- Searching, including for a replaced batch, the table of all the orders, the lists of batches and history on an order's screen, and the names, times and notes that are shown.
- Whole days of work, which are drawn at random and compared with a model that follows each pair.
- Inspectors, washers or managers who submit together, a recount that arrives with a division, a combining that arrives with a Start, a split or another combining, lost replies, screens that are out of date, crashes and restarts.
- That only a manager invites people, gives out roles or sees an email address, and that a visitor learns nothing about the orders.

`stet test --scripts` runs it all, and needs Chromium for some tests. A page takes every open batch at once, which is tested with 2,000 of them, on the built server and in Chromium. Timed by hand on an eight-core machine, with all 2,000 drawn, the floor took about 2 seconds to open and up to 0.3 seconds to show a press. It hasn't been timed on a real phone. With Chromium slowed four times to stand in for one, it opened in about 1 second with all 2,000 waiting, 4 with 200 in the machines, and 20 with all 2,000 in them.

## Finding your way
- share/ has the arithmetic that both sides use. Start with tally.stet and counts.stet.
- src/records.stet has the saved rows, src/rules.stet the rules on them, and src/access.stet who may do what. planning.stet, floor_work.stet and regroup.stet make the changes, and orders.stet, floor.stet and order_book.stet are what the page calls. outcomes.stet says what each change should save, for the proofs.
- site/src/ has the page, with a file for each screen.

The page uses Stet's look, data table, dialogs, drafts, menus, toasts and tooltips. It leaves out extra/sortable, since the order of work is calculated and batches aren't dragged; extra/tree_view, since a combined batch comes from several, and a tree would show it more than once; combobox's MultiSelect, since batches to combine are ticked with a thumb and not typed for; and widgets/tabs, since a wide screen shows all three lanes at once. "Run again" asks in a dialog of its own, since `dialog.confirm` drops its question when the batch leaves the lane, and can't say why.

## Putting it online
Stet's pages are experimental. After changing a saved type, run `stet accept` and commit saved/.

For a hosting service, run `stet release --verify --target x86_64-linux-gnu` and then `stet deploy docker`, which adds a Dockerfile and out/backup. Ship everything in out/, and give it these settings. `stet doc DEPLOY BACKUPS` has the rest.
- HOST=0.0.0.0 serves other machines, and PORT is 8080 by default. HOSTS lists the names that people call it by, separated by commas, such as notes.example.com or a router's nas.lan or nas.fritz.box. The server refuses any other, apart from an address or a local name such as localhost.
- STET_BEHIND_PROXY=https says that a proxy in front of it handles TLS. With no proxy, as on a local network, set it to `none`. Passwords and cookies then travel unencrypted.
- DATA is the folder that it saves in, which has to be on a disk that lasts. After the first start, set DATA_THERE=1, so that it won't start empty if that disk is missing. Back it up with `out/backup --from FOLDER --to NEW_FOLDER`, and never with cp.
- ADMIN_EMAIL and ADMIN_PASSWORD add a manager. Use an address that's yours, since its mail can reset the password. If no manager can sign in, a new address adds another.
- SMTP is the mail relay's HOST:PORT, and SMTP_LOGIN is user:password@HOST if it needs a login. MAIL_FROM is the sender's address, and SITE_URL is where a mail's links lead.
