# Reviews

## 2027-01-08, at e06f09f (own numbers)
One small bug. I found no wrong share, charge or balance, no leak and no panic. Ann, Bo and Cy below signed up in that order, order 3, 3 and 1, and pay $4.50. Today is Monday, March 1.

### Bug: Remove deletes a newer own number, with no warning
- **Input.** Ann has 5 for March 1. She opens that week's pencil, and types 6. In a second tab she saves 7 for the same week. Five seconds later the first dialog still reads 6, and says nothing of the 7. She presses Remove there.
- **Right answer.** It's refused, and the week stays at 7. NOTES.md says "Saving or removing an own number is refused if that week's number or skip has changed since it was shown." Save, at that same point, is refused with "This changed to “7” while you were editing."
- **What it did.** It removed the 7, closed the dialog and gave no message. The week went back to 3. The 7 had been drawn only on the tile behind the dialog.

### For the owner to decide
README.md or NOTES.md names each of these, so none is counted as a bug. I tried each.
1. **One large own number in a lean week buys a lasting lead, for nothing.** Bo sets 12 for March 1, which is confirmed with 3 cartons. He gets one, as he would have anyway, and pays for one, but has missed 11 and not 2. Over ten more weeks of 4 cartons he gets 19 and Ann 11. Without that one number they get 15 each. Should missed cartons count only up to the standing order?
2. **Paid can record more than the keeper was handed.** The packing list shows that Ann owes $13.50. A $20.00 extra charge is recorded from elsewhere, and the row updates. One press of Paid then records $33.50. A toast says so, and it can be voided. Should a balance that has just moved stop the first press, as it does for Confirm?
3. **One household can hold up the week.** Ann set and removed an own number before each of three presses of Confirm, and all three were refused, though her order was as before. The brief asks for this.
4. **A week that isn't confirmed by Sunday midnight is lost.** The keeper's count and the open question vanish, and the screen moves to the next week. Eggs that were handed out aren't charged, and nobody's shortfall counts.
5. **A skipped week hides its own number.** With 12 set and the week then skipped, the tile reads "Skipped, One-off". Taking the skip back orders 12, which the tile didn't show. This belongs with the open question in NOTES.md.
6. **In a small round, a share gives away a skip.** With 4 cartons, Ann gets 3 when Bo skips, which she can't if all three order.

### What I tried
- **The page:** odd numbers (1e1, 5.0, 05, 0x5, 20 digits), two tabs on one week, an own number with a skip or a pause, and late, repeated and offline saves. Also an entry whose reply is lost, dialogs left open over Sunday midnight, ten browser languages, and 300 random steps each as a household and a keeper.
- **Confirming:** an own number that changes while the question is open, with the tab hidden or offline, or across a restart. Each was refused.
- **In Chromium:** double clicks and double taps on the dialog's buttons, the weeks at widths from 280 to 1280, and Money with 73 balances on a phone.
- **The built server:** a visitor, a neighbor and the keeper each setting Ann's number, far-off dates, and every time zone on the list. Also twelve saves, three confirmations and three presses of Paid at once, a kill, and data from the release before own numbers.
- **Mail, through a relay:** odd addresses and pickup text, and full mailboxes among good ones, across a restart.
- **Not tried:** years of history, or more than 18 accounts.
