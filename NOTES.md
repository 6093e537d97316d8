# Notes

## Open questions about the spec
None.

## Rules that must always hold
README.md explains *own number*, *missed cartons*, *empty weeks* and *entry*.

### Who may see and do what
- A visitor can sign in or create an account, and sees nothing else.
- Anyone with an account can ask to join the round, as one household. They get no eggs until a keeper lets them in.
- Only a household changes its order, its skips and its own numbers. A keeper does that only for a household that has no account.
- Only a household and the keepers see its name, order, own numbers, skips, shares, place, empty weeks, price, balance and statement, with the notes on it. A skip can mean an empty house. In a very small round, a household's own share and place can still let it guess that someone skipped.
- Only a keeper lets a household in or takes it off, confirms a week, sets a price, records or voids an entry, or opens Money.
- A keeper can reach every household that a list should have, and open it with a tap on its number or its name.

### Eggs
- Nobody gets more than they asked for. No more cartons are dealt than are on hand, and none is held back while someone is short.
- A week's own number takes the place of the standing order for that week alone: wherever the week is shown, and for the deal, the missed cartons, the charge and the email. Neither ever changes the other, even if they were equal.
- A press that looks as if it would change an order either does so, or says that it didn't.
- Households with two or more empty weeks go ahead of all the others, most empty weeks first. This is the one exception to the brief, and any screen that explains the line gives it. Otherwise, whoever has missed the most cartons goes first.
- Once a household has two empty weeks, and for as long as it's on the round and orders every week, no other household is dealt more than one carton in all before it's dealt one.
- A household that goes short gets at least as many as anyone behind it, and at most one fewer than anyone ahead.
- A week that a household skips, pauses or spends off the round leaves its missed cartons and its empty weeks as they were. A week that's confirmed with 0 cartons is an empty week for all who ordered.
- The place that a household is told is its place in the line that would be dealt next.
- A confirmed week stays fixed, with the counts that it was dealt by.
- Confirming is refused if the line has changed since the keeper's screen was drawn, and is held up by no other change:
  - A new standing order, or a change to this week's skip or own number, stops it even if it was then changed back. A new standing order does so even if this week has its own number.
  - A household that has joined or left the round, or has a new name or price, stops it even if it's skipping. Once that's undone, the server accepts the older line again.
  - An open screen follows each change, but still refuses the next press of Confirm, even if the change has been undone.
  - A change to a later week doesn't stop it, and nor does recording or voiding an entry.

### Money
- A household's balance is exactly its weeks' charges, extra charges and refunds, less its payments and write-offs. Each counts once, even if it's sent again after a lost reply, unless it's void. A balance below zero is credit.
- A household is charged for a week only for the cartons that it was dealt, at the price that the keeper confirmed. That charge never changes.
- No price or balance ever changes anyone's share or place in line.
- An entry is never edited or deleted. A keeper can void it, for good, and it stays listed as void.
- Paid records a payment of the balance that's shown when it's pressed, and is refused if the balance is no longer that.
- An amount or a price is saved exactly as it was typed, and never rounded. It has to be in range, and be the digits 0 to 9 with at most one decimal mark and two digits after it, so ".5" and "4." will do. The mark is a point, or also a comma in a browser whose language writes decimals that way. Spaces around it are ignored. Anything else, such as "4,500", "+5" or "1e3", is refused with a message beside the field, which keeps what was typed.

### Emails
- Taking a household off the round cancels its waiting emails, even if it's let in again. One that's already on its way to the relay may still arrive.
- An email about a share names its weeks by date, and never says "this week" or "next week", except in the keeper's own words on where to collect.
- However late it goes, it gives the day of confirming, and the balance, the currency sign and where to collect as they were then.

## Other rules
### Households and orders
- A household can take any name, with no approval. No name can hide its sign-up number, which the keeper's lists count from 1, as in "Household 2".
- A standing order is 0 to 12 cartons, and an own number is 1 to 12. A standing order of 0 is a pause, which counts as skipping each week that has no own number.
- A week's skip or own number can be set, changed or removed until that week is confirmed or over.
- Of a skip and an own number, the later decides. Skipping a week that has its own number orders nothing, and taking the skip back brings the number back. Saving a number for a skipped week takes the skip back, and removing one leaves the skip.
- Under Weeks to come, a week with its own number is marked "One-off", even if that's equal to the standing order, or the week is skipped and doesn't show it.
- Saving or removing an own number is refused if that week's number or skip has changed since it was shown. A newer number doesn't show in a dialog that has been typed in, so Remove there stays refused until the dialog shows it or is opened again.
- A household that keeps changing its order or its name holds up both confirming and being taken off. Disabling its account stops that, and takes it off the round until a keeper enables it and lets it in again.

### Weeks
- From two empty weeks, the keeper's line and the household's own page say "2 weeks without eggs" beside its missed cartons.
- A share that's never collected still counts as dealt, and is charged.
- Where to collect is shown only to a household that has cartons this week, and emailed only with a share of a carton or more, since it may be the keeper's home.
- Weeks that an earlier release confirmed count toward empty weeks. Those from before there were prices cost nothing.

### Money
- A carton's price is from 0 to 999.99, and starts at 0. An own price has the same range, so 0 is free eggs.
- The currency sign is any 1 to 3 characters, and starts as "$". It's only a label, so a new one shows on old amounts too.
- A typed entry is from 0.01 to 9,999.99, with a note of up to 100 characters. Paid has no upper limit. Either is dated that day in the keeper's time zone, and doesn't say who recorded it.
- A keeper can record an entry for any household, even one that's waiting, off the round, disabled or without an account, and for their own.
- Voiding an entry that's already void changes nothing, and isn't refused.
- A statement has each week's charge above 0 and each entry, newest first. A week is listed where it was confirmed, and not at its Monday.
- Every packing list, even an old week's, shows that week's charge and the balance now. Paid and the tick for collecting don't affect each other.
- Money totals what's owed and what's in credit separately. Each balance is beside its name, even on a phone.

### Emails
- Each household that ordered is emailed, unless it has turned that off. Turning it off also cancels any email that's still waiting.
- Any other email that's held up still goes, however late. One that the relay refuses for good isn't tried again.
- An email's paragraph about money comes just before the place in line. It leaves out a charge of 0, and is left out if the balance is 0 too.

### The page
- Until the page is ready, every screen says "Loading…" and shows no controls.
- A table has page buttons if it has more than 25 rows, or more than one page of the size that was chosen.
