# Notes

## Open questions about the spec
None.

## Rules that must always hold
### Who may see and do what
- A visitor can sign in or create an account, and sees nothing else.
- Anyone with an account can ask to join the round, as one household. They get no eggs until a keeper lets them in.
- A household sets its own order, skips its own weeks or gives them their own numbers, and sees its own shares and its place in line.
- A household never sees another's name, order, own numbers, share, skipped weeks or count of empty weeks. A skip can mean an empty house. In a very small round, its own share and place can still let it guess that someone skipped a lean week, or skipped while they had empty weeks.
- A keeper sees every household, lets them in, takes them off the round, and confirms each week.
- A keeper can reach every household that a list should have, and open it with a tap.
- Nobody changes a household's order, or a week's own number, but that household. A keeper does it only for a household that has no account.
- Only a household and the keepers see its price, its balance and its statement, with the notes on it.
- Only a keeper sets a price, records or voids an entry, or opens Money.

### Eggs
- Nobody gets more than they asked for.
- A week's **own number** takes the place of the standing order for that week: on every screen, and for the deal, the missed cartons, the charge and the email.
- A press that looks as if it would change an order either does so, or says that it didn't.
- A week's own number never changes the standing order, or what's ordered for any other week.
- Changing the standing order leaves each week's own number alone, even one that was equal to it.
- A round in which nobody gives a week its own number is dealt and charged by its standing orders and skips alone.
- No more cartons are dealt than are on hand, and none is held back while someone is short.
- A household's **empty weeks** are the confirmed weeks in which it asked for eggs and was dealt none, since it was last dealt a carton. A week confirmed with 0 cartons counts. A week that it skips, pauses or spends off the round neither adds to them nor clears them.
- Households with two or more empty weeks go ahead of all the others, most empty weeks first. This is the one exception to the brief. Otherwise, whoever has missed the most cartons goes first.
- Once a household has two empty weeks, and for as long as it's on the round and orders every week, no other household is dealt more than one carton in all before it's dealt one.
- A household that goes short gets at least as many as anyone behind it, and at most one fewer than anyone ahead.
- A skipped week never counts as going short, or as an empty week.
- A confirmed week stays fixed.
- Confirming is refused if a household changed its order after the keeper's screen was drawn, even if it then changed it back.
- The place that a household is told is its place in the line that would be dealt next.

### Money
- A household's **balance** is exactly its weeks' charges, extra charges and refunds, less its payments and write-offs. Each counts once, unless it's void. A balance below zero is credit.
- A household is charged for a week only for the cartons that it was dealt, collected or not, at the price that the keeper confirmed. That charge never changes.
- No price or balance ever changes anyone's share or place in line.
- Confirming is refused if any household in the line has a different price than when the keeper's screen was drawn. Recording or voiding an entry doesn't stop it.
- An **entry** is a payment, a write-off, a refund or an extra charge. It's never edited or deleted. A keeper can void it, for good, and it stays listed as void.
- An entry that's sent again after a lost reply counts once.
- **Paid** records a payment of the balance shown, and is refused if the balance is no longer that.
- An amount is saved only if it was typed plainly, and then exactly as typed. One that's out of range, or has more than two decimals, is refused and never rounded.

### Emails
- Taking a household off the round cancels its waiting emails, even if it's let in again. One that's already on its way to the relay may still arrive.
- An email about a share names its weeks by date, and never says "this week" or "next week". Where to collect is in the keeper's own words.
- It gives the day of confirming and the balance just after it, however late it goes.

## Other rules
- Until the page is ready, every screen says "Loading…" and shows no controls.
- A tie in the line goes to the household that signed up first.
- The deal is one carton each down the line, and then round again.
- A week that's never confirmed counts for nothing.
- Missed cartons are never forgiven.
- Weeks that an earlier release confirmed count toward empty weeks, and keep their own order and shares.
- From two empty weeks, the keeper's line and the household's own page say "2 weeks without eggs" beside its missed cartons. A confirmed week keeps the counts that it was dealt by.
- Any screen that explains the line gives the exception too.
- A household can take any name, with no approval. The keeper's lists show each one's sign-up number, counted from 1, as "Household 2", and no name can hide it. Pressing the number or the name opens the household.
- A standing order is 0 to 12 cartons a week. An order of 0 is a pause, and counts as skipping, except in a week that has its own number.
- A week runs from Monday to Sunday, in the time zone that the keeper sets, and can only be confirmed while it lasts.
- A household can skip any of the next 12 weeks, or take a skip back, until that week is confirmed or over.
- A week's own number is 1 to 12 cartons. It can be set, changed or removed for the same 12 weeks, and for as long.
- A week with its own number is marked "One-off" under Weeks to come, even if that's equal to the standing order, or the week is skipped.
- Of a skip and an own number, the later decides. Skipping a week that has its own number orders nothing, and taking the skip back brings the number back. Saving a number for a skipped week takes the skip back. Removing one leaves the skip.
- Setting, changing or removing this week's own number is a change to its order, and stops a confirmation from an older screen. So does a new standing order, even if this week has its own number.
- Skipping a later week, or changing its own number, isn't a change to this week's order, so it doesn't stop the keeper from confirming.
- Saving or removing an own number is refused if that week's number or skip has changed since it was shown. A newer number doesn't show in a dialog that has been typed in, so Remove there stays refused until the dialog shows it or is opened again.
- The list under Households gives each standing order, whatever this week's own number is.
- Adding a household, letting one in, taking one off or renaming one also stops a confirmation from an older screen, unless it has been undone since, which leaves the shares as they were shown.
- A household that keeps changing its order or its name holds up both confirming and being taken off. Disabling its account stops that.
- Disabling an account takes its household off the round.
- When a week is confirmed, each household that ordered is emailed its share, unless it has turned that off. Turning it off also cancels any email that's still waiting to be sent.
- Any other email that's held up still goes, however late, with where to collect as it was when the week was confirmed. One that the relay refuses for good isn't tried again.
- Where to collect is shown only to a household that has cartons this week, and emailed only with a share of a carton or more, since it may be the keeper's home.
- A share that's never collected still counts as dealt.
- A household that skips, or is taken off the round, keeps its missed cartons and its empty weeks for when it comes back.
- A carton's price is from 0 to 999.99, and starts at 0. A household's own price, in the same range, takes its place until it's removed. An own price of 0 is free eggs.
- Weeks that were confirmed before there were prices cost nothing.
- A new price stops a confirmation even if it's only that of a household that's skipping. One that has been changed back only stops one press, and only if the keeper's screen showed it meanwhile.
- The sign is any 1 to 3 characters, and starts as "$". It's only a label, so a new one shows on old amounts too, though not in an email that's already waiting.
- An amount or a price is typed as the digits 0 to 9, with at most one decimal mark and at most two digits after it, so ".5" and "4." will do. The mark is a point, or also a comma in a browser whose language writes decimals that way. Spaces around it are ignored. Anything else, such as "4,500", "+5" or "1e3", is refused with a message beside the field, which keeps what was typed.
- A typed entry is from 0.01 to 9,999.99, with a note of up to 100 characters. Paid has no upper limit. Either is dated that day in the keeper's time zone.
- A keeper can record an entry for any household, even one that's waiting, off the round, disabled or without an account, and for their own.
- Voiding an entry that's already void changes nothing, and isn't refused.
- A statement has each week's charge above 0 and each entry, newest first. A week is listed where it was confirmed, and not at its Monday.
- Every packing list, even an old week's, shows that week's charge and the balance now. Paid and the tick for collecting don't affect each other.
- Money lists each household whose balance isn't zero, on the round or not. Most owed is first, and a tie goes by sign-up number. What's owed and what's in credit are totaled separately. Each balance is beside its name, even on a phone.
- A table has page buttons if it has more than 25 rows, or more than one page of the size that was chosen.
- An email's paragraph about money comes just before the place in line. It leaves out a charge of 0, and is left out if the balance is 0 too.
