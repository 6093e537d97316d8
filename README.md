# Egg Round

Egg Round is a web app for a hen keeper who has more regular customers than the flock can always supply. Each household has a standing order of cartons. Each week the keeper enters the cartons on hand, and the app deals them out, favoring those who went short before. It then charges each household for what it got, and emails it its share.

## Deal your first week
You need Stet, and Node 22.15 or later. Start the server from this folder:

    ADMIN_EMAIL=you@example.com ADMIN_PASSWORD='choose a long one' stet run --watch

1. Open http://127.0.0.1:8081, and sign in with that address and password.
2. Under **Flock**, set the price of a carton to 4.50, choose your time zone, and press **Save**.
3. Under **Households**, add Ann with 3 cartons a week, then Bo with 3, and then Cy with 1.
4. Under **This week**, enter 5 cartons on hand. The screen shows how they'd be dealt, and a total of $22.50.
5. Press **Confirm the week**, and then **Confirm**.

You now have a packing list with these shares and charges:

| Household | Share | Charge |
|-|-|-|
| Ann | 2 of 3 | $9.00 |
| Bo | 2 of 3 | $9.00 |
| Cy | 1 of 1 | $4.50 |

Below it is next week's line, in which Ann and Bo have each missed 1. Press **Paid** beside Ann, and **Money** shows that Bo and Cy still owe $13.50 between them.

The server saves all this in the folder data/. To start again, stop it and delete that folder.

## How it works
**A household** usually creates its own account and asks to join, and a keeper lets it in under Households. The three above have no accounts, so the keeper orders for them and they get no email. A household can skip any of the next twelve weeks, or give one its *own number* of cartons in place of the standing order. Its page shows its share, its place in line, its price, its balance and a statement. On your own machine, emails are printed in the terminal, and that includes the code that a new account needs.

**The deal** goes down the line one carton at a time, and then round again. A household's *missed cartons* are all that it has asked for and not been dealt, and they're never forgiven. Whoever has missed the most is at the front, and a tie goes to whoever signed up first. The exception is that households with two or more *empty weeks* go ahead, most first. Those are the confirmed weeks in which a household asked and got nothing, since its last carton.

**Money** is owed for each carton dealt, at the flock's price or at one that the keeper sets on that household's page. An *entry* is a payment, a write-off, a refund or an extra charge. The keeper records one on that page, and voids it there if it's wrong. Paid is a shortcut for a payment of all that's owed. The Money screen lists who owes and who is in credit, whether or not they're still on the round.

**Keepers** can join the round too, from their account's page. The first account is a head keeper, who can make others keepers or head keepers, under Households and then Accounts. Any head keeper can demote or disable the others.

### Two limits that a keeper should know
**A week that isn't confirmed by Sunday midnight is lost.** A week runs from Monday to Sunday in the flock's time zone, and can't be confirmed afterward. Any eggs that you handed out aren't charged, nobody's shortfall counts, and History has no such week.

**One large order in a lean week buys a lasting lead.** Say that Bo, above, asks for 12 in a first week of 3 cartons. He gets one and pays for one, as he would have anyway, but he has now missed 11. Over ten more weeks of 4 cartons, Ann gets 11, Bo 19 and Cy 10. Without that one order, they'd get 15, 15 and 10. The rule about empty weeks only stops a large order from shutting a small one out.

NOTES.md has the finer rules.

## What's proved
The proofs are about what the server saves and works out, and they take Stet's store and sign-in on trust. They say nothing of a request that panics, which saves nothing, or of rows that another release saved.

**Shares.** Only a household on the round has a share, and it's never larger than that week's order. That order is nothing if the week is skipped, or else the week's own number, or else the standing order. A skipped week is never short. The deal hands out all the cartons on hand, or else fills every order. A household that goes short gets at least as many as anyone behind it, and at most one fewer than anyone ahead. No price or balance changes a share.

**The line.** It has each household on the round once, in the order described above, and each one's missed cartons and empty weeks agree with the confirmed weeks. A week that it skips or spends off the round leaves its empty weeks alone. While a household with two or more empty weeks goes on asking and getting none, no other is dealt more than one carton in all. The place that's worked out for a page or an email is the household's place in the line that would be dealt next. It moves only when a week is confirmed, or a household joins or leaves the round. Households are numbered as they sign up, and no number changes or is shared.

**Confirming.** Only the current week can be confirmed, and its count, shares and prices never change afterward. The server accepts only a line that has everyone's current name, order and price, and it saves the keeper's count and exactly the deal of that line. Every change to a week's order raises a count that the line carries, so one that's changed back is still noticed. An up-to-date line is never refused, unless this week or a later one is already confirmed.

**Orders.** A request to join that's accepted is saved with its cartons, and as having an account. A skip or an own number that's accepted is saved as it was sent, and a standing order is saved with the cartons that the reply gives. A skip or an own number changes no other week, and leaves the standing order alone. A new standing order keeps the skips and the own numbers. An own number can't change once its week is confirmed or over, and never touches another household's order. What's worked out for a household's page has just its own past shares, all of them, with its empty weeks, its price and what it has ordered for twelve weeks.

**Money.** A balance is the cartons dealt, each at its week's price, plus extra charges and refunds, less payments and write-offs. Each saved entry counts once unless it's void, and that's the balance that's worked out for every screen and email. Confirming charges each household for its cartons, at its own price if it has one. A keeper can record an entry for any household, which moves just that balance by just that amount. A keeper can void any entry, and nothing else ever changes one. Paid is accepted exactly when the amount sent is the balance and is above 0, and it leaves that balance at 0 and the others alone. The list for Money has each household whose balance isn't zero, once, with the most owed first and ties by sign-up number.

**Who may do what.** Only a keeper confirms a week, lets a household in or takes it off, ticks off a share, changes the flock's details, sets a price, or records or voids an entry. If a household has an account, nobody else changes its order, its skips or its own numbers.

**Privacy.** Only a household or a keeper can fetch its order, past shares, place, own price, entries and balance. The compiler checks that nothing else reads those rows, but for the store's rules and two functions that need a keeper. What's fetched for a household's page doesn't change when another changes its name, order, skips, own numbers or price. That lasts until the week is confirmed, since a lean week's shares depend on everyone's orders. Where to collect is filled in only for a household that was dealt a carton this week.

## What's checked on every save
A few rules are checked as each change is saved, and a change that breaks one is refused. A week has one share for each household on the round, its cartons add up, and its shares are the deal of the true line. These would stop a second way of confirming, if one were added and got it wrong. A household that's taken off has no email left waiting, and only a keeper sets the name on someone else's account.

## What's only tested
**The page** is only tested. That covers all that it shows and sends, the example above, and that it fits a phone and shows no control before its script has come. It covers how an amount is typed, in six browser languages, since the server checks only the range and the cents. It also covers that every household can be opened from every list, whatever its name is.

**Emails** are only tested for their words and for who gets one, including those that were held up, or left waiting by an earlier release.

**On the server,** it's only tested that a valid request to join, order, skip or set an own number is accepted, and that an order or an own number from an out-of-date form is refused. The same goes for saving a standing order as it was typed, for refusing a late skip, and for taking a disabled account's household off the round. Today's date in the keeper's time zone and the choice of the twelve weeks are only tested. So are the packing lists' shares, the history, the totals and a statement's rows. Beyond the privacy that's proved above, tests check that no call at all gives away another household's details, or where to collect.

**Mishaps** are simulated, such as two people acting at once, lost replies, crashes and restarts, and an entry that's sent twice has to count once. Generated steps and thirty-week seasons are compared with a plain model, and a round of 500 households is run on the built server.

## Changing the code
The server is in src/, the page in site/, and what both use in share/. Start with share/dealing.stet, which has the line and the deal, and src/round.stet, which confirms a week. AGENTS.md says where the rest is. To check a change, run these two commands, of which the second needs Python 3 and Chromium:

    stet prove --thorough
    stet test --thorough --scripts

The page uses Stet's look, data_table, dialog, toasts, tooltips, combobox, avatar and icons. The line, the packing list and the lists of households and accounts use the look's lists in place of data_table. The line's order is its meaning, so it mustn't be sorted, and the others are names with buttons. The chart is drawn by hand, since this copy of Stet has no part for one. Stet's pages are experimental, and this one has only been tried in Chromium.

## Putting it online
Run `stet release`, copy everything in out/ to your server, and start out/main there. For a different kind of machine, add a target such as `--target x86_64-linux-gnu`. The server reads these environment variables:
- HOST=0.0.0.0 serves other machines, and PORT is 8080 by default. HOSTS lists the names that people call it by, separated by commas, such as eggs.example.com. The server refuses any other, apart from an address or a local name such as localhost.
- STET_BEHIND_PROXY=https says that a proxy in front of it handles TLS. With no proxy, as on a local network, set it to `none`. Passwords and cookies then travel unencrypted.
- DATA is the folder that it saves in, which has to be on a disk that lasts. After the first start, set DATA_THERE=1, so that it won't start empty if that disk is missing.
- ADMIN_EMAIL and ADMIN_PASSWORD add a head keeper, and without them a new server has no keeper. Use an address that's yours, since its mail can reset the password. If no head keeper can sign in, a new address adds another.
- SMTP is the mail relay's HOST:PORT, and SMTP_LOGIN is user:password@HOST if it needs a login. MAIL_FROM is the sender's address, and SITE_URL is where a mail's links lead.

To back it up, stop the server, copy the whole DATA folder, and start it again. Never copy the folder while the server is running. To restore, start the server on a copy. That also brings back the sign-ins and the waiting emails of that moment. A full copy of Stet can write a backup program and a Dockerfile, with `stet deploy docker`, but this copy can't.
