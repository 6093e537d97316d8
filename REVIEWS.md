# Reviews
The five bugs below have been fixed. The owner has decided that the eight numbered points stay as they are.

## 2027-01-08, at e06f09f (own numbers)
One small bug. I found no wrong share, charge or balance, no leak and no panic. Ann, Bo and Cy below signed up in that order, order 3, 3 and 1, and pay $4.50. Today is Monday, March 1.

### Bug: Remove deletes a newer own number, with no warning
- **Input.** Ann has 5 for March 1. She opens that week's pencil, and types 6. In a second tab she saves 7 for the same week. Five seconds later the first dialog still reads 6, and says nothing of the 7. She presses Remove there.
- **Right answer.** It's refused, and the week stays at 7. NOTES.md says "Saving or removing an own number is refused if that week's number or skip has changed since it was shown." Save, at that same point, is refused with "This changed to “7” while you were editing."
- **What it did.** It removed the 7, closed the dialog and gave no message. The week went back to 3. The 7 had been drawn only on the tile behind the dialog.

### For the owner to decide
README.md or NOTES.md names each of these, so none is counted as a bug. I tried each.
1. **One large own number in a lean week buys a lasting lead, for nothing.** Bo sets 12 for March 1, which is confirmed with 3 cartons. He gets one, as he would have anyway, and pays for one, but has missed 11 and not 2. Over ten more weeks of 4 cartons he gets 19 and Ann 11. Without that one number they get 15 each. Should missed cartons count only up to the standing order?
2. **Paid can record more than the keeper was handed.** The packing list shows that Ann owes $13.50. A $20.00 extra charge is recorded from elsewhere, and the row updates. One press of Paid then records $33.50. A toast says so, and it can be voided. Should a balance that has just moved stop the first press, as it does for Confirm?
3. **One household can hold up the week.** Ann set and removed an own number before each of three presses of Confirm, and all three were refused, though her order was as before. The brief asks for this.
4. **A week that isn't confirmed by Sunday midnight is lost.** The keeper's count and the open question vanish, and the screen moves to the next week. Eggs that were handed out aren't charged, and nobody's shortfall counts.
5. **A skipped week hides its own number.** With 12 set and the week then skipped, the tile reads "Skipped, One-off". Taking the skip back orders 12, which the tile didn't show. This belongs with the open question in NOTES.md.
6. **In a small round, a share gives away a skip.** With 4 cartons, Ann gets 3 when Bo skips, which she can't if all three order.

### What I tried
- **The page:** odd numbers (1e1, 5.0, 05, 0x5, 20 digits), two tabs on one week, an own number with a skip or a pause, and late, repeated and offline saves. Also an entry whose reply is lost, dialogs left open over Sunday midnight, ten browser languages, and 300 random steps each as a household and a keeper.
- **Confirming:** an own number that changes while the question is open, with the tab hidden or offline, or across a restart. Each was refused.
- **In Chromium:** double clicks and double taps on the dialog's buttons, the weeks at widths from 280 to 1280, and Money with 73 balances on a phone.
- **The built server:** a visitor, a neighbor and the keeper each setting Ann's number, far-off dates, and every time zone on the list. Also twelve saves, three confirmations and three presses of Paid at once, a kill, and data from the release before own numbers.
- **Mail, through a relay:** odd addresses and pickup text, and full mailboxes among good ones, across a restart.
- **Not tried:** years of history, or more than 18 accounts.

## 2027-01-08, at 7149803 (a second look)
Four bugs, all in the page, and each seen in Chromium against the built server. I found no wrong deal, no leak and no panic. The bug above is still open. The households are as above, but today is Friday, January 8.

### Bug 1: A skip that's pressed while the page is still loading is lost, with no warning
- **Input.** Ann opens her page on a slow connection (400 kbit/s), in a browser that doesn't have the script cached. The page looks complete at 0.8 s, and its script arrives at 3.8 s. In between, she presses "Skip Jan 4 – 10".
- **Right answer.** The week is skipped, or she can tell that the press didn't count. Skipping takes one press, and a household that's away is otherwise dealt eggs and charged for them.
- **What it did.** Nothing was sent, then or later, and there was no message. The week stayed at 3 cartons. Every such press was lost, on a phone and a desktop, even with the script only 0.15 s away. A press of Save order, for a pause, was lost too, and left 0 in the field while the order stayed at 3. With the script cached, the skip worked.

### Bug 2: A household can take a name that keeps the keeper from opening its page
- **Input.** Cy joins with a name that's just U+200E, an invisible direction mark, and is let in and dealt a carton. A lone accent, U+0301, does the same, and the order form accepts such a name later too.
- **Right answer.** The name is refused, as a blank one is, or the keeper can still open the household. Its page is the only place to record a part payment or a charge, void an entry, or set its own price. The keeper can't rename it.
- **What it did.** Its link is 0 pixels wide under Households, Money, This week and History, and "Household 3" isn't a link. No click or tap opened it. The keyboard still does, which is no help on a phone.

### Bug 3: An amount with a comma is accepted
- **Input.** In an American browser, the keeper records a payment of "4,500", as a slip for 4.50.
- **Right answer.** It's refused, as "4.500" and "4,50" are. NOTES.md says "An amount is typed as a plain number with a point, and no sign or comma."
- **What it did.** It recorded $4,500.00, and said "Recorded." It also took "+5", and "1e3" as $1,000.00. In a German or French browser it took "4,50" as $4.50, though NOTES.md says that's refused. That last one may be better allowed.

### Bug 4: Money can hide households that owe
- **Input.** Money lists 26 households, and the keeper chooses 10 rows per page. One household's debt is then paid off from another tab, or by another keeper.
- **Right answer.** All of the other 25 can still be reached. NOTES.md says "Money lists each household whose balance isn't zero".
- **What it did.** It showed 10, and the page buttons and the count of rows vanished, so the list looked complete. The total stayed right, and a reload brought back the other 15.

### For the owner to decide
NOTES.md allows both of these, and the numbers go on from the list above.

7. **A keeper can clear their own debt, and nothing shows who did it.** Ann, made a keeper, recorded a payment of her own $13.50 and set her own price to 0. The head keeper sees just "Payment" and the price. Should an entry name the keeper who recorded it?
8. **A new currency sign changes what old debts say.** Cy's $4.50 became €4.50.

### What I tried
- **Years of history:** 150 households for five years, and 500 for nearly ten, with skips, new prices and payments. A copy with its date set back made the past weeks, and the committed build served them. The line and every balance matched a separate model. With 500, confirming took about a second, and the screens' queries at most 0.3 s each.
- **Accounts:** 151 of them, and 150 emails for one week. Inviting an address that's taken, joining while invited, used and disabled links, a reset, and two head keepers demoting each other at once. Also a keeper demoted with Money open, Back after signing out, and someone else signing in over an ended session.
- **The keeper's forms:** double clicks on Let in, Record, Add, Paid and the buttons under Accounts. Drafts carried between households, prices changed from elsewhere, and a lost reply followed by an edit, a closed tab or a week's wait. Also slow and offline ticks, 22 odd names, and amounts in six languages.
- **Dates:** a hidden tab woken in the next week, New Year, a leap day, and browsers a day either side of the keeper.
- **The data folder:** a log that's cut short, emptied or has a bit flipped, a link to the folder, and a second server on it. Each was served rightly, refused, or warned of in the log.
- **Not tried:** `stet release`, out/backup, a TLS proxy, or any browser but Chromium.
