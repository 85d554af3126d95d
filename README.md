# Back Through the Wash

This is a web app for a denim laundry, where some pairs of jeans are spoiled in the wash and others have to go through it again. It follows every pair of every order, shows how many more each order can afford to lose, and warns everyone as soon as one can no longer be filled.

Planners enter the orders. Washers take the pairs through the machines in batches. Inspectors then divide each batch into the pairs that pass, those that go back for another wash and those that are spoiled. Every screen follows other people's changes as they happen.

## Your first order

You need Stet, and Node 22.15 or later. Start the app from this folder:

    ADMIN_EMAIL=you@example.com ADMIN_PASSWORD=a-long-password stet run --watch

Open http://127.0.0.1:8081, and sign in with that address and password. That account is a manager, who can do every job, so you can take an order all the way by yourself.

1. Press **New order**. Type Harbor as the customer and Slim stonewash as the style. The order has 180 pairs required and can bear 5 washes, and 200 pairs are received, with 100 to a batch. Press **Enter the order**, which makes order 101, with batches 1 and 2.
2. Go to **Floor**, and press **Start** beside batch 1. Wait a second, and then press **Finish**. On a narrow screen, use the buttons at the top to follow the batch from one lane to the next.
3. Press **Inspect**. Type 8 under Spoiled, 12 under Wash again and 80 under Passed, and press **Divide the batch**. The 12 pairs that go back become batch 3, which is on its second wash.
4. Start, finish and inspect batch 2 in the same way, with 3 spoiled and 97 passed.
5. Do the same for batch 3, with 2 spoiled and 10 passed.

Look at **Board** as you go. In a new laundry, it shows these figures:

| After step | Passed | Unfinished | Spoiled | The board says |
|-|-|-|-|-|
| 1 | 0 | 200 | 0 | "20 more can be lost" and "On track" |
| 3 | 80 | 112 | 8 | "12 more can be lost" and "On track" |
| 4 | 177 | 12 | 11 | "9 more can be lost" and "On track" |
| 5 | 187 | 0 | 13 | "7 extra passed" and "Filled" |

## Using it every day

Invite the others from People, or let them create their own accounts and then give each a role. `stet run` prints the mail that it would send. People is also where managers change a name, and where they can demote or disable each other.

The board has the tightest orders first. Those with the same number to spare go by due date, with undated ones last, and then oldest first. The floor has the orders in the same sequence. Within each, it lists the batches that have had the most washes first, then the longest queued, and then the lowest number.

To fit the machines, press Split beside a waiting batch, or "Combine batches" under its order. If a whole load is still too dark, press "Run again" in place of Finish. If a batch was miscounted, a planner can recount it from its own screen. [NOTES.md](NOTES.md) says when each of these is allowed, and who may do what.

A second tap can land on a button that the first one moved. So for one second after the floor or a batch's screen shows a change that was saved from it, its Start, Put back and Finish save nothing, and say why. That follows any change, including a split, a combining, a recount or "Run again", but it doesn't hold up those four. A press that's refused doesn't lengthen the second, and other tabs and other people's screens aren't held up.

## What's proved

The proofs cover the server and the arithmetic in share/, for every input. They take Stet's store and sign-in on trust, and say nothing of a request that fails with an internal error or never ends. What the screens show, ask and send is only tested, and a screen may stop a press that the server would accept.

### The brief's three rules
1. **Passed, spoiled and unfinished pairs add up to the number received.** It's proved that each of an order's four figures is what its batches add up to, where the unfinished pairs are those that are waiting, in a machine or waiting for an inspector. The sum itself is checked whenever an order is made or read, and so is the rule that a division counts every pair in its batch.
2. **No batch goes back beyond its wash limit.** It's proved that none is past the highest wash that its order records. That figure is checked against the limit whenever an order is made or read. Pairs that an inspector sends back are proved to be all in one new batch of the same order, one wash further on.
3. **A batch is divided only once per wash.** It's proved that a batch is divided only after its wash, and that a second division is refused. For two inspectors who submit together, that relies on the store making one change at a time, and the race itself is tested.

These rules and those in the next section hold for every change, even a kind that's added later, and the server also checks them each time. What another version saved is only checked when this one first starts, and only for its figures, washes and batch numbers.

### Other things that no change can break
**Batches.** A batch's wash only changes when it's run again in its machine. It then goes up by one, the batch keeps its pairs and its order, and who did that and when is never rewritten. Only a waiting batch is combined or split, and it never changes again. The new batches have its order and its wash, and the order's terms and figures stay as they are. A batch's count never changes while it's in a machine, once it's divided or if it's a rewash. A washed batch isn't removed, and a recount keeps its washer and time. No batch's number is used twice, even after the batch is removed.

**Orders.** No order is removed. A closed one gains no batch, and its terms, figures and batches stay as they are. Each planner's change, combining or split adds one line to the order's history, which tells just what changed. No line is added without a change, and none is rewritten.

**People.** Only a planner enters, changes or closes an order, or recounts a batch. Only a washer starts, ends or reruns a wash, only one of those two combines or splits, and only an inspector divides. A manager may do them all, and nobody else changes or removes a name. Nothing is recorded under another person's account. That only a manager names someone else's new account is checked on every change, and isn't proved.

### Today's requests
**Each change to an order or a batch saves what it was sent,** and touches no other. A new order has the terms that were entered, and it or a delivery adds just its pairs, in full batches and one more for what's left. An edit, a recount, a closing, a reopening or a step of a wash changes just what it names. A division has the inspector's counts and note, and never makes an order short unless it's marked as confirmed. Running a batch again leaves the order's figures and history alone. Combining or splitting replaces just the chosen batches, with new ones that hold all their pairs, take the numbers in the reply, and are queued since the earliest of the old ones. Changing a name saves that name and nothing else.

**A request that's out of date is refused.** That's proved of a Start, Put back, Finish or "Run again" that names an earlier wash, however soon it comes, though it's only tested that the page names the wash that it showed. It's proved of combining or splitting a batch that's no longer waiting or has changed size, though it's only tested that the refusal names that batch. It's proved of closing or reopening an order that isn't as the planner saw it. It's also proved of a press in someone's menu on People, if their role or whether they're disabled has changed. What an accepted press there does is only tested. An invitation isn't covered, and inviting someone again before they accept sets their name and role afresh.

**Other work on the floor is accepted exactly when it's allowed.** The person needs the duty, the order has to be open and the batch at the right stage, and the counts, the limits in NOTES.md and any confirmation have to allow it. A planner's change is also accepted whenever it's allowed and up to date. That's proved of the code that saves it, and only tested of the request as a whole.

**The answers match what's saved.** Anyone with a role gets the board, which has just the open orders, once each, with their saved terms and figures, in the sequence given above and with filled ones last. The count of short orders is right. The floor has each of those orders' unfinished batches once, in sequence, with their saved pairs, wash and stage. An order's or a batch's own screen gets its saved figures too. That the floor and those two screens always get an answer is only tested.

**A newcomer learns nothing.** Their request about orders or batches is refused, in the same words whatever the laundry holds. That covers the requests that src/privacy.stet lists, but not how long a refusal takes.

**The arithmetic is right.** An inspector's counts are found valid exactly when they add up and send nothing back from a last wash. The number to spare is exactly how many more can be lost, and an order is called short, tight, on track or filled exactly as NOTES.md says.

## What's only tested

Everything on the screens is only tested, including that they work out each order's standing from the right figures. So are searching, the table of all the orders, "Wash by wash", an order's lists of batches and history, the links between old and new batches, and the names, times and notes that are shown. It's also only tested that nobody but a manager invites people, gives out roles or sees an email address, and that a visitor learns nothing about the orders.

Some tests are drawn at random. Whole days of work are compared with a model that follows each pair, and typing in an inspector's form with a model of its boxes. Presses are made at any pace, to test the one-second rule, and after other people's changes, to test that one press is enough. Other tests have people submit together, lose replies, crash the server, and open laundries that earlier versions saved.

Long names, addresses and counts are measured in Chromium, at 22 widths from 360 to 1,920. A floor of 2,000 batches is tested too. Timed by hand on an eight-core machine, with all 2,000 in the machines, it took about 2 seconds to open and 0.3 seconds to show a press. Nothing has been tried on a real phone.

`stet prove` runs the proofs. `stet test --scripts` runs the tests, and needs Chromium for some of them.

## Finding your way

share/ has the types and the arithmetic that both sides use, so start with tally.stet and counts.stet there. The page is in site/src/, with a file for each screen.

The server is in src/. records.stet has the saved rows, rules.stet the rules on them, and access.stet who may do what. planning.stet, floor_work.stet and regroup.stet make the changes, and orders.stet, floor.stet and order_book.stet are what the page calls. outcomes.stet says what each change should save, for the proofs. [AGENTS.md](AGENTS.md) says where each test is, and what to keep in mind as you change things.

The page uses Stet's look, data table, dialogs, drafts, menus, toasts and tooltips. It leaves out extra/sortable, since the order of work is calculated and batches aren't dragged; extra/tree_view, since a combined batch comes from several, and a tree would show it more than once; combobox's MultiSelect, since batches to combine are ticked with a thumb and not typed for; and widgets/tabs, since a wide screen shows all three lanes at once. "Run again" asks in a dialog of its own, since `dialog.confirm` drops its question when the batch leaves the lane, and can't say why.

## Putting it online
Stet's pages are experimental. After changing a saved type, run `stet accept` and commit saved/.

For a hosting service, run `stet release --verify --target x86_64-linux-gnu` and then `stet deploy docker`, which adds a Dockerfile and out/backup. Ship everything in out/, and give it these settings. `stet doc DEPLOY BACKUPS` has the rest.
- HOST=0.0.0.0 serves other machines, and PORT is 8080 by default. HOSTS lists the names that people call it by, separated by commas, such as notes.example.com or a router's nas.lan or nas.fritz.box. The server refuses any other, apart from an address or a local name such as localhost.
- STET_BEHIND_PROXY=https says that a proxy in front of it handles TLS. With no proxy, as on a local network, set it to `none`. Passwords and cookies then travel unencrypted.
- DATA is the folder that it saves in, which has to be on a disk that lasts. After the first start, set DATA_THERE=1, so that it won't start empty if that disk is missing. Back it up with `out/backup --from FOLDER --to NEW_FOLDER`, and never with cp.
- ADMIN_EMAIL and ADMIN_PASSWORD add a manager. Use an address that's yours, since its mail can reset the password. If no manager can sign in, a new address adds another.
- SMTP is the mail relay's HOST:PORT, and SMTP_LOGIN is user:password@HOST if it needs a login. MAIL_FROM is the sender's address, and SITE_URL is where a mail's links lead.
