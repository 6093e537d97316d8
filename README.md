# Egg Round

Standing egg orders for a small flock. When the hens lay too few, the households that went short before go first.

- **A household** asks to join, sets its cartons a week, and skips the weeks that it's away. It can give any of the next twelve weeks its *own number* of cartons, in place of that standing order, and the week is then marked One-off. It sees its share, its place in line and its balance, and is emailed them when a week is confirmed. Its page also has its price and a statement.
- **The keeper** lets households in, enters the cartons on hand, sees how they'd be dealt, and confirms the week. That gives a packing list to tick off, and a history. Their lists show each household's sign-up number, since two can have the same name. They can also keep the order of a neighbor who has no account, or join the round themselves from their account's page.
- **The deal** goes down the line one carton at a time, and then round again. Whoever has missed the most cartons is at the front, except that households with two or more *empty weeks* go ahead, most first. Those are the confirmed weeks in which a household asked and got nothing, since its last carton.
- **Money.** The keeper sets a carton's price under Flock, and can give a household its own on that household's page. Confirming a week charges for each carton dealt. Paid, on the packing list, records a payment of all that's owed. Other payments, write-offs, refunds and extra charges are recorded on the household's page, and voided there if they're wrong. The Money screen lists who owes and who is in credit.

Missed cartons are never forgiven, and a large order gathers them faster than a small one. So in a long shortage a large order is in front more often, though it can't shut a small one out.

NOTES.md has the rules.

## Starting it
You need Stet, and Node 22.15 or later.

    ADMIN_EMAIL=you@example.com ADMIN_PASSWORD='choose a long one' stet run --watch

Open http://127.0.0.1:8081, sign in with those as the head keeper, and set your time zone and your price under Flock. Emails, such as the code that a new account needs, are printed in the terminal. The server also starts with no settings, but then has no keeper.

A head keeper can make others keepers or head keepers, under Households and then Accounts. Any head keeper can demote or disable the others.

To check a change, run `stet prove --thorough` and then `stet test --thorough --scripts`, which needs Python 3 and Chromium.

## What's proved
These are about what the server saves and works out. What the page shows and sends is only tested, and so is working out today's date in the keeper's time zone. The proofs take Stet's store and sign-in on trust. They say nothing of a request that panics, which saves nothing, or of rows that another release saved.

### For every change that the server can make
- No share is larger than its household's order for that week, and only a household on the round has one. That order is none if the week is skipped, or else the week's own number, or else the standing order.
- The share for a skipped week is never short.
- A share is saved with the price that its household has at that moment.
- A confirmed week's count, shares and prices are never changed, added to or removed.
- Only a keeper confirms a week, and only the current one.
- Only a keeper lets a household in, takes it off, ticks off a share, changes the flock's details, sets a price, or records or voids an entry.
- An entry is never changed or removed, except to be voided, and a void one stays void.
- Nobody else changes the order, the skips or the own numbers of a household that's saved as having an account.
- Households are numbered as they sign up. A number never changes, and no two are the same.
- Each change to a standing order, or to a week's skip or own number, raises a count for that household and week, called its *revision*. Nothing lowers it, so an order that's changed and then changed back is still noticed.

### For a household's order and shares
- If a request to join is accepted, the household is saved with those cartons, and as having an account.
- Once the server accepts a skip, or takes one back, that's saved. The standing order, the own numbers and the other weeks stay as they were.
- If a week's own number is accepted, the week then orders the number that was sent. If it's removed, the week is back on the standing order, unless it's skipped.
- An own number can't be set or removed once its week is confirmed or over.
- Setting or removing an own number never changes the standing order, what's ordered for any other week, or another household's order.
- Saving a standing order keeps the skips and the own numbers. The server replies with the cartons that it saved.
- What's worked out for a household's page has all of its past shares and no others, each with the cartons asked for, dealt and missed. It also has its empty weeks, and twelve weeks to come, each with what's ordered and any own number.

### For the line and the deal
- The line has each household on the round once, and nobody else. Those with two or more empty weeks are ahead of the rest, most first. Otherwise it's in order of missed cartons, and then of signing up.
- A household's missed cartons are what it asked for less what it got, over all confirmed weeks. Its empty weeks are the confirmed weeks in which it asked for eggs, since it last got a carton.
- Confirming a week clears a household's empty weeks if it gets a carton, and adds one if it asks and gets none. If it skips, pauses or is off the round, they stay as they were.
- While a household with two or more empty weeks goes on asking every week and getting none, no other household is dealt more than one carton in all.
- The deal hands out all the cartons on hand, or else fills every order. A household that goes short gets at least as many as anyone behind it, and at most one fewer than anyone ahead.
- Confirming succeeds only if the line that the keeper's screen sends is the current one, with each household's name, order, revision and price. It saves the keeper's count and exactly the deal of that line.
- The server accepts an up-to-date line for this week, unless this week or a later one has been confirmed. The page is stricter: if the line changes while it's open, it stops the next press of Confirm, even though it has caught up.
- The place that's worked out for a household's screen, and for its email, is its place in the line that would be dealt next. It moves only when a week is confirmed, or a household joins or leaves the round. Changing an order, a skip, an own number, a name, a price or a balance doesn't move it.

### For money
- A household's balance is the cartons that it was dealt, each at its week's price, plus its extra charges and refunds, less its payments and write-offs. Each saved entry counts once, unless it's void. That's the balance that's worked out for its page, a packing list, Money and its email.
- Confirming a week raises each household's balance by its cartons at its price, which is its own if it has one, and otherwise the flock's. That's also the price that's worked out for its page.
- A keeper's entry is accepted for any household. It moves that balance by just its amount, in its kind's direction, and moves nobody else's.
- A keeper's Paid is accepted if the amount sent is the balance and is above 0, and otherwise it's refused. It leaves that balance at 0, and the others as they were.
- A keeper can void any entry, and that touches no other.
- The list for Money has each household whose balance isn't zero, once, and no others. Most owed is first, and then by sign-up number.
- No price or balance changes a share. The deal depends only on the cartons on hand, and on the orders as they stand in line.

### For privacy
These cover what's fetched for a household's page. That nothing leaks any other way is only tested.
- A household that isn't a keeper learns nothing when another changes its name, order, skips, own numbers or price, even by asking about it. That lasts until the week is confirmed, since a lean week's shares, and the places after it, depend on everyone's orders.
- The past shares, entries and balance that are fetched for a household are its own.
- Where to collect is filled in only if the household was dealt a carton this week.
- A household's order, past shares, place, own price, entries and balance can be fetched only by that household or a keeper. The compiler checks that nothing else reads those rows, but for the store's rules and two functions that need a keeper.

## What's checked on every save
These would stop a second way of confirming, if one were added and got it wrong:
- A week has one share for each household on the round, and its cartons add up.
- Those shares are the deal of the line, by each household's real number, missed cartons and empty weeks.

Also, a household that's taken off the round has no email left waiting, and only a keeper sets the name on someone else's account.

## What's only tested
- All that the page shows, including sign-up numbers, weeks without eggs and One-off marks, that it fits a phone, and that it sends back the line that it drew.
- The words of the emails, and who gets one, including after mail has been held up.
- That a valid request to join, order, skip or set an own number is accepted.
- That an order or own number from an out-of-date form is refused, and so is Remove.
- That no screen shows a control before its script has come, and that a skip or a pause then counts at the first press. This runs against the built server.
- That a tap on its number opens a household in every list, whatever its name is, and that Money's pages have every household as the list grows and shrinks.
- Which twelve weeks are offered, that a skip is refused once its week is confirmed or over, and that a new order or number is the one that was typed.
- That the keeper's packing lists and history match the saved weeks.
- A week's total, the two totals under Money, and a statement's lines, dates and order.
- That an amount or a price is saved exactly if it's typed plainly, and is otherwise refused, in six browser languages. The page judges the typing, and the server only the range and the cents.
- That an entry whose reply is lost is saved once, even after a reload or a crash.
- That disabling an account takes its household off the round, and keeps it off.
- That no call at all gives away another household's name, order, skips, own numbers, share, empty weeks or money, or where to collect.
- Two people acting at once, lost replies, crashes and restarts.
- Generated steps and thirty-week seasons against a plain model. Households join late, reorder, skip, give weeks their own numbers, pay, leave and come back, prices change, and some weeks are never confirmed.
- A round of 500 households on the built server.

## Reading the code
Start with share/dealing.stet, which has the line and the deal, and src/round.stet, which confirms a week. `Order.asked` says what a household orders for a week. src/ledger.stet records entries. No balance is saved, and `access.balance` adds each one up. src/state.stet has the saved data and its rules, and src/access.stet says who may see what. The screens are in site/src/, and are drawn only in the browser. src/line_spec.stet, src/line_lemmas.stet, src/no_long_wait.stet, src/money_spec.stet and src/privacy.stet are only for proofs.

The page uses Stet's look, data_table, dialog, toasts, tooltips, combobox, avatar and icons. The line, the packing list and the lists of households and accounts use the look's lists in place of data_table. The line's order is its meaning, so it mustn't be sorted, and the others are names with buttons. The chart is drawn by hand, since this copy of Stet has no part for one.

## Putting it online
Stet's pages are experimental, and `stet doc KNOWN.pages` lists their known bugs.

For a hosting service, run `stet release --verify --target x86_64-linux-gnu` and then `stet deploy docker`, which adds a Dockerfile and out/backup. Ship everything in out/, and give it these settings. `stet doc DEPLOY BACKUPS` has the rest.
- HOST=0.0.0.0 serves other machines, and PORT is 8080 by default. HOSTS lists the names that people call it by, separated by commas, such as notes.example.com or a router's nas.lan or nas.fritz.box. The server refuses any other, apart from an address or a local name such as localhost.
- STET_BEHIND_PROXY=https says that a proxy in front of it handles TLS. With no proxy, as on a local network, set it to `none`. Passwords and cookies then travel unencrypted.
- DATA is the folder that it saves in, which has to be on a disk that lasts. After the first start, set DATA_THERE=1, so that it won't start empty if that disk is missing. Back it up with `out/backup --from FOLDER --to NEW_FOLDER`, and never with cp.
- ADMIN_EMAIL and ADMIN_PASSWORD add a head keeper. Use an address that's yours, since its mail can reset the password. If no head keeper can sign in, a new address adds another.
- SMTP is the mail relay's HOST:PORT, and SMTP_LOGIN is user:password@HOST if it needs a login. MAIL_FROM is the sender's address, and SITE_URL is where a mail's links lead.
