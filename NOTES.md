# Notes

## Open questions about the spec
- **Should a large order be able to keep a small one from ever getting eggs?** Please settle this before release. Missed cartons add up for good, as the brief has it, so a large order gains on a small one even in a week when it gets a carton and the small one gets none. With orders of 3, 3 and 1, and 2 cartons a week, the third household gets nothing for as long as that lasts. A household can also buy the front of the line by ordering 12 in a lean week, and a newcomer starts at the back. Counting the weeks with no eggs first would mend the first and limit the second, and forgiving old weeks would help the newcomer, but neither is the brief's rule.
- **How far does the front of the line get ahead?** The brief says that cartons are dealt "one at a time, favoring whoever has missed the most". Here that's read as dealing cards: one each down the line, and then round again. The other reading fills the front household's whole order first, which lets one large order take every egg.
- **Does a week that the keeper never confirms count as going short?** Here it doesn't, since nobody knows what was handed out. To count a week with no eggs, the keeper confirms it with 0 cartons.
- **Should the keeper approve a household's new name?** Here a household can take any name, including a neighbor's or one of invisible characters, and the packing list goes by names alone. Refusing a name that's in use would tell a household who else is on the round.
- **Should an email that's held up past its week still be sent?** Here it is, since the eggs may still be waiting. Its subject has the date, but it says "this week" and where to collect, even to a household that has since been taken off. The alternative is to drop it on Sunday night.

## Rules that must always hold
### Who may see and do what
- A visitor can sign in or create an account, and sees nothing else.
- Anyone with an account can ask to join the round, as one household. They get no eggs until a keeper lets them in.
- A household sets its own order, skips its own weeks, and sees its own shares and its place in line.
- A household never sees another's name, order, share or skipped weeks. A skip can mean an empty house. In a very small round, its own share and place can still let it guess that someone skipped a lean week.
- A keeper sees every household, lets them in, takes them off the round, and confirms each week.
- Nobody changes a household's order but that household. A keeper does it only for a household that has no account.

### Eggs
- Nobody gets more than they asked for.
- No more cartons are dealt than are on hand, and none is held back while someone is short.
- Whoever has missed the most cartons is at the front of the line.
- A household that goes short gets at least as many as anyone behind it, and at most one fewer than anyone ahead.
- A skipped week never counts as going short.
- A confirmed week stays fixed.
- Confirming is refused if a household changed its order after the keeper's screen was drawn, even if it then changed it back.
- The place that a household is told is its place in the line that would be dealt next.

## Other rules
- Of two households that have missed as many, the one that signed up first goes first.
- A standing order is 0 to 12 cartons a week. An order of 0 is a pause, and counts as skipping.
- A week runs from Monday to Sunday, in the time zone that the keeper sets, and can only be confirmed while it lasts.
- A household can skip any of the next 12 weeks, or take a skip back, until that week is confirmed or over.
- Skipping a later week isn't a change to this week's order, so it doesn't stop the keeper from confirming.
- Adding a household, letting one in, taking one off or renaming one also stops a confirmation from an older screen, unless it has been undone since, which leaves the shares as they were shown.
- A household that keeps changing its order or its name holds up both confirming and being taken off. Disabling its account stops that.
- Disabling an account takes its household off the round.
- When a week is confirmed, each household that ordered is emailed its share, unless it has turned that off. Turning it off also cancels any email that's still waiting to be sent.
- Where to collect is shown only to a household that has cartons this week, since it may be the keeper's home.
- A share that's never collected still counts as dealt.
- A household that skips, or is taken off the round, keeps its missed cartons for when it comes back.
