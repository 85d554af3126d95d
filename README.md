# Back Through the Wash

A board for a denim laundry. Planners enter orders, washers take batches through the machines, and inspectors divide each batch into pairs that pass, go back or are spoiled. The board shows how many more losses each order can take, puts the tightest first, and warns when one can no longer be filled. Every screen follows other people's changes as they happen.

## Starting it

    ADMIN_EMAIL=you@example.com ADMIN_PASSWORD=a-long-password stet run --watch

Open http://127.0.0.1:8081 and sign in. That account is a manager, who can do every job, so you can enter an order, wash a batch and divide it straight away. Invite the others from People, or let them join and then give them a role. `stet run` prints the mail that it would send. It and the tests need Node 22.15 or later.

Managers can demote or disable each other. [NOTES.md](NOTES.md) has the rules, and who may do what.

## What's proved
`stet prove` shows that no mutation breaks these, taking Stet's store on trust. The server also checks them on every change.
- An order's received, passed, spoiled and unfinished pairs are each what its batches add up to.
- A batch is divided only after its wash, and only once. Pairs that go back are all in one new batch of the same order, one wash further on.
- No batch is past the highest wash that its order records.
- Only someone with the duty for it enters, changes or closes an order, or moves a batch. Nothing is recorded in another person's name.
- A closed order's terms, figures and batches stay as they are, and no history is rewritten.

Three rules are part of the saved types, so they're checked whenever a row is made or read: passed, spoiled and unfinished add up to received, a division counts every pair in its batch, and an order's highest wash is within its limit.

These are proved of the functions that decide them.
- An inspector's counts are found valid exactly when they add up, and send nothing back from a last wash. Those are the counts that are saved, and a second division is refused.
- The number of pairs to spare is exactly how many more can be lost, and an order is called short exactly when passing all that's unfinished wouldn't fill it.
- Ranking the orders loses none, and never puts one that still needs pairs below one that's filled or has more to spare.
- Loading a delivery into batches loses no pair, and overfills no batch.

## What's only tested
- Everything that the screens show, including that they pass those functions the right figures, and how ties are ranked.
- That no button drops a typed count or takes a typo for 0, and that the counts sent to the server are those in the inspector's boxes. Random typing and pressing is compared with a model of the boxes.
- That each of a planner's changes is added to the order's history.
- That work which should be allowed is. Random days are compared with a model that follows each pair.
- Inspectors who submit together, lost replies, screens that are out of date, crashes and restarts.
- Which role has which duty, and that a newcomer or a visitor learns nothing about the orders. The laundry's tables are private to one module, whose readers take a `Viewer` that a newcomer can't get.

`stet test --scripts` runs it all. A page takes every open batch at once, which has been tried on the server with 2,000 of them, but not in a browser.

## Finding your way
- share/ has the arithmetic that both sides use. Start with tally.stet and split.stet.
- src/records.stet has the saved rows, src/rules.stet the rules on them, and src/access.stet who may do what. planning.stet and floor_work.stet make the changes, and orders.stet, floor.stet and order_book.stet are what the page calls.
- site/src/ has the page, with a file for each screen.

The page uses Stet's look, data table, dialogs, menus, toasts and tooltips. It leaves out extra/sortable, since the order of work is calculated and batches aren't dragged; extra/tree_view, since a batch has at most one rewash, so its family is a line; and widgets/tabs, since a wide screen shows all three lanes at once.

## Putting it online
Stet's pages are experimental. After changing a saved type, run `stet accept` and commit saved/.

For a hosting service, run `stet release --verify --target x86_64-linux-gnu` and then `stet deploy docker`, which adds a Dockerfile and out/backup. Ship everything in out/, and give it these settings. `stet doc DEPLOY BACKUPS` has the rest.
- HOST=0.0.0.0 serves other machines, and PORT is 8080 by default. HOSTS lists the names that people call it by, separated by commas, such as notes.example.com or a router's nas.lan or nas.fritz.box. The server refuses any other, apart from an address or a local name such as localhost.
- STET_BEHIND_PROXY=https says that a proxy in front of it handles TLS. With no proxy, as on a local network, set it to `none`. Passwords and cookies then travel unencrypted.
- DATA is the folder that it saves in, which has to be on a disk that lasts. After the first start, set DATA_THERE=1, so that it won't start empty if that disk is missing. Back it up with `out/backup --from FOLDER --to NEW_FOLDER`, and never with cp.
- ADMIN_EMAIL and ADMIN_PASSWORD add a manager. Use an address that's yours, since its mail can reset the password. If no manager can sign in, a new address adds another.
- SMTP is the mail relay's HOST:PORT, and SMTP_LOGIN is user:password@HOST if it needs a login. MAIL_FROM is the sender's address, and SITE_URL is where a mail's links lead.
