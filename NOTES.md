# Notes

## Open questions about the spec
None.

## Rules that must always hold
### Who may see and do what
- A visitor can sign in or create an account, and sees nothing else.
- Anyone with an account can ask to join the round, as one household. They get no eggs until a keeper lets them in.
- A household sets its own order, skips its own weeks, and sees its own shares and its place in line.
- A household never sees another's name, order, share, skipped weeks or count of empty weeks. A skip can mean an empty house. In a very small round, its own share and place can still let it guess that someone skipped a lean week, or skipped while they had empty weeks.
- A keeper sees every household, lets them in, takes them off the round, and confirms each week.
- Nobody changes a household's order but that household. A keeper does it only for a household that has no account.

### Eggs
- Nobody gets more than they asked for.
- No more cartons are dealt than are on hand, and none is held back while someone is short.
- A household's **empty weeks** are the confirmed weeks in which it asked for eggs and was dealt none, since it was last dealt a carton. A week confirmed with 0 cartons counts. A week that it skips, pauses or spends off the round neither adds to them nor clears them.
- Households with two or more empty weeks go ahead of all the others, most empty weeks first. This is the one exception to the brief. Otherwise, whoever has missed the most cartons goes first.
- Once a household has two empty weeks, and for as long as it's on the round and orders every week, no other household is dealt more than one carton in all before it's dealt one.
- A household that goes short gets at least as many as anyone behind it, and at most one fewer than anyone ahead.
- A skipped week never counts as going short, or as an empty week.
- A confirmed week stays fixed.
- Confirming is refused if a household changed its order after the keeper's screen was drawn, even if it then changed it back.
- The place that a household is told is its place in the line that would be dealt next.

### Emails
- Taking a household off the round cancels its waiting emails, even if it's let in again. One that's already on its way to the relay may still arrive.
- An email about a share names its weeks by date, and never says "this week" or "next week". Where to collect is in the keeper's own words.

## Other rules
- A tie in the line goes to the household that signed up first.
- The deal is one carton each down the line, and then round again.
- A week that's never confirmed counts for nothing.
- Missed cartons are never forgiven.
- Weeks that an earlier release confirmed count toward empty weeks, and keep their own order and shares.
- From two empty weeks, the keeper's line and the household's own page say "2 weeks without eggs" beside its missed cartons. A confirmed week keeps the counts that it was dealt by.
- Any screen that explains the line gives the exception too.
- A household can take any name, with no approval. The keeper's lists show each one's sign-up number, counted from 1, as "Household 2", and no name can hide it.
- A standing order is 0 to 12 cartons a week. An order of 0 is a pause, and counts as skipping.
- A week runs from Monday to Sunday, in the time zone that the keeper sets, and can only be confirmed while it lasts.
- A household can skip any of the next 12 weeks, or take a skip back, until that week is confirmed or over.
- Skipping a later week isn't a change to this week's order, so it doesn't stop the keeper from confirming.
- Adding a household, letting one in, taking one off or renaming one also stops a confirmation from an older screen, unless it has been undone since, which leaves the shares as they were shown.
- A household that keeps changing its order or its name holds up both confirming and being taken off. Disabling its account stops that.
- Disabling an account takes its household off the round.
- When a week is confirmed, each household that ordered is emailed its share, unless it has turned that off. Turning it off also cancels any email that's still waiting to be sent.
- Any other email that's held up still goes, however late, with where to collect as it was when the week was confirmed. One that the relay refuses for good isn't tried again.
- Where to collect is shown only to a household that has cartons this week, and emailed only with a share of a carton or more, since it may be the keeper's home.
- A share that's never collected still counts as dealt.
- A household that skips, or is taken off the round, keeps its missed cartons and its empty weeks for when it comes back.
