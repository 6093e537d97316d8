// What the server saves. Rows are held in memory, and each change is synced to a log on disk before
// the reply is sent.
part state_rules

import time { Date }
import tzdata
import server/members
import server/private_rows { Private }
import server/saved_state
import server/store
import ../share/calendar
import ../share/cartons { Cartons, OwnNumber, Stock, WeekChoice }
import ../share/dealing { Share }
import ../share/money { EntryKind, EntryNote, Money, Price, Sign }
import ./notices
import ./roles { Role }

// A form shows the message that follows each `where`.
pub type UserName = Text
  where not it.is_blank() and it.char_count() <= 100, "Enter a name of up to 100 characters."

pub type HouseholdName = Text
  where not it.is_blank() and it.char_count() <= 60, "Enter a name of up to 60 characters."

pub type FlockName = Text
  where not it.is_blank() and it.char_count() <= 30, "Enter a name of up to 30 characters."

// Where and when to collect, in the keeper's words.
pub type Pickup = Text where it.char_count() <= 500, "Keep it to 500 characters."

pub data Flock {
  name: FlockName = "Egg Round",
  pickup: Pickup = "",
  zone: Text = "UTC",
  price: Price = 0,
  sign: Sign = "$",
}

pub fn Flock.today(self, now: Moment) -> Date {
  zone = tzdata.load(@zone) else panic("a zone is checked before it's saved")
  zone.to_local(now).date
}

// Only a household that's on the round is dealt to.
pub type Status = waiting | on_round | off_round

// `number` counts the households in the order that they signed up, and settles ties in the line.
// A household with no account is one that the keeper orders for.
pub data Household { name: HouseholdName, number: Int, status: Status, has_account: Bool }

// `cartons` is the standing order, and `skips` and `own_numbers` go by a week's Monday.
// `standing_changes` counts the changes to `cartons`, and `week_changes` those to each single week.
pub data Order {
  cartons: Cartons,
  skips: List<Date> = [],
  standing_changes: Int = 0,
  week_changes: Map<Date, Int> = Map(),
  wants_mail: Bool = true,
  own_numbers: Map<Date, OwnNumber> = Map(),
}

// Saved rows keep the names that these had in earlier releases. A week's only change was a skip
// until there were own numbers, and at first an order had just one count.
pub Order is store.Row {
  standing_changes as "revision"
  week_changes as "skip_changes"
}

pub fn Order.asked(self, monday: Date) -> Cartons {
  claim if any skipped in @skips { skipped == monday } {
    result == 0
  } else if @own_numbers.has(monday) {
    result == @own_numbers[monday]
  } else {
    result == @cartons
  }

  if @skips.has(monday) { 0 } else { @own_numbers.get(monday) else @cartons }
}

// A week's revision goes up with each change that touches that week, so that one is noticed even if
// it's then changed back.
pub fn Order.revision_in(self, monday: Date) -> Int {
  @standing_changes + (@week_changes.get(monday) else 0)
}

pub fn Order.choice_for(self, monday: Date) -> WeekChoice {
  WeekChoice { own_number: @own_numbers.get(monday), is_skipped: @skips.has(monday) }
}

// The next two are the ways to change what's ordered. Each counts its change, so that a keeper's
// screen is out of date if it shows a week that the change touches. A save that changes nothing
// isn't counted, since it mustn't hold the keeper up.

pub fn Order.set_cartons(edit self, cartons: Cartons) {
  claim @standing_changes == old @standing_changes + Int(cartons != old @cartons)

  if cartons == @cartons { return }
  @cartons = cartons
  @standing_changes += 1
}

// Returns whether that changed anything.
pub fn Order.set_choice(edit self, monday: Date, choice: WeekChoice) -> ignorable Bool {
  claim result == (choice != old @choice_for(monday))
  claim if choice.own_number == (old @own_numbers).get(monday) {
    identical(@own_numbers, old @own_numbers)
  }

  claim every day: Date {
    @skips.has(day) == if day == monday { choice.is_skipped } else { (old @skips).has(day) }
  }

  claim every day: Date {
    @own_numbers.get(day)
      == if day == monday { choice.own_number } else { (old @own_numbers).get(day) }
  }

  claim every day: Date {
    @revision_in(day) == old @revision_in(day) + Int(result and day == monday)
  }

  claim is_counted_in_every_week(old self, self)

  current = @choice_for(monday)
  if choice == current { return false }
  if choice.is_skipped != current.is_skipped {
    if choice.is_skipped { @skips.push(monday) } else { @skips.retain(other => other != monday) }
  }

  if choice.own_number != current.own_number {
    if choice.own_number is some(count) {
      @own_numbers[monday] = count
    } else {
      @own_numbers.swap_remove(monday)
    }
  }

  @week_changes.get_or_insert(monday, 0) += 1
  true
}

pub data Week { on_hand: Stock }

// `after_week` is the latest week that had been confirmed. It puts the entry in its place among the
// weeks' charges, whatever the clock and the time zone have done.
pub data Entry {
  kind: EntryKind,
  amount: Money,
  day: Date,
  note: EntryNote,
  after_week: Date?,
  is_void: Bool = false,
} where amount > 0

pub fn Entry.effect(self) -> Money {
  if @is_void { 0 } else { @kind.effect(@amount) }
}

pub data ShareIndexes { household: store.Index<Text> }

pub ShareIndexes is store.Indexes<(Date, Int), Private<Share>> {
  fn add_keys(edit self, _key: (Date, Int), share: Private<Share>) { @household.add(share.owner) }
}

pub type State {
  pub flock: Flock = Flock {},

  // By user id. Show these to others, and not email addresses.
  pub names: store.Table<Text, UserName> = store.Table(),

  // A household's id is that of its account, if it has one.
  pub households: store.Table<Text, Household> = store.Table(),

  // Each is under its household's id, and is owned by that household.
  pub orders: store.Table<Text, Private<Order>> = store.Table(),

  // The confirmed weeks, by their Mondays.
  pub weeks: store.Table<Date, Week> = store.Table(),

  // By week, and then by place in line. Each is owned by its household.
  pub shares: store.Table<(Date, Int), Private<Share>, store.InMemory, ShareIndexes> =
    store.Table(),

  // Whether each share has been picked up, under the same key.
  pub collected: store.Table<(Date, Int), Bool> = store.Table(),

  // For the households that don't pay the flock's price. Each is owned by its household.
  pub own_prices: store.Table<Text, Private<Price>> = store.Table(),

  // By household, and then in the order of recording, from 0. Each is owned by its household. No
  // balance is saved, so none can disagree with these and the shares.
  pub ledger: store.Table<(Text, Int), Private<Entry>> = store.Table(),
}

pub State is store.Tables

pub fn State.latest_week(self) -> Date? { @weeks.all().reversed().limit(1).keys().first() }

// This week, if it has been confirmed. After a change of time zone, it may be the one ahead.
pub fn State.settled_week(self, now: Moment) -> Date? {
  spec this_week = @flock.today(now).monday()
  claim if result is some(settled) { @weeks.row(settled) is not none and settled >= this_week }
  claim every monday: Date {
    if @weeks.row(monday) is not none and monday >= this_week {
      result is some(settled) and settled >= monday
    }
  }

  latest = try @latest_week()
  if latest >= @flock.today(now).monday() { latest } else { none }
}

// The next week to be dealt.
pub fn State.open_week(self, now: Moment) -> Date {
  settled = @settled_week(now) else return @flock.today(now).monday()
  calendar.days_after(settled, 7)
}

pub const database = saved_state.Database<State>.new()

// Users sign in with an email address that they've shown is theirs. Their session is in a cookie.
pub const store_options: saved_state.Options = saved_state.Options {
  members: members.Options {
    token_transport: :cookie,
    names: :confirmed_emails,
    // So that an admin who leaves can be removed by another.
    top_role: Role.admin.rank(),
  },
}

pub State is saved_state.Stored {
  keeps_members = true
  keeps_jobs = true
  staff_role = Role.staff.rank()  // The lowest rank for an export that takes `Staff`.

  // This runs after every change, whichever mutation, job or sign-up made it. If a rule is broken,
  // nothing is saved. `guard_rule` only checks a rule, while `keeps_rule` and its `proved require`
  // also show that no change can break it. Each rule's condition is in state_rules.stet.
  fn rules(before: State, after: State, edit tx: saved_state.Tx) {
    // A new table won't compile until it's listed here, as a reminder to give it a rule.
    State {
      flock: _,
      names: _,
      households: _,
      orders: _,
      weeks: _,
      shares: _,
      collected: _,
      own_prices: _,
      ledger: _,
    } = after

    // ## Weeks

    // The other rules about weeks only look at a new one, so they all rely on this.
    var kept = tx.keeps_rule("a confirmed week stays fixed", weeks_stay_fixed(before, after))
    proved require kept

    kept = tx.keeps_rule(
      "only a keeper confirms a week, and only while it lasts",
      keeper_confirms_in_time(before, after, tx),
    )
    proved require kept

    kept = tx.keeps_rule(
      "a share is for what its household ordered that week",
      shares_follow_orders(before, after),
    )
    proved require kept

    kept = tx.keeps_rule("a share is at its household's price", shares_follow_prices(before, after))
    proved require kept

    tx.guard_rule("nobody has two shares in a week", one_share_each(before, after))

    tx.guard_rule(
      "no carton is made up, or held back while someone is short",
      weeks_add_up(before, after),
    )

    // This counts the shares, so it relies on each being for an order, and on nobody having two.
    // It's proved of `round.confirm`, and the guard is for any other way to confirm that's added.
    tx.guard_rule("a week is dealt along the whole line", weeks_follow_the_line(before, after))

    // ## Households

    kept = tx.keeps_rule(
      "only a keeper decides who is on the round",
      keeper_decides_the_round(before, after, tx),
    )
    proved require kept

    tx.guard_rule(
      "taking a household off cancels its waiting emails",
      leavers_have_no_mail(before, after, tx),
    )

    kept = tx.keeps_rule(
      "a household keeps its seniority and its account",
      identities_stay(before, after),
    )
    proved require kept

    // This goes by the count of households, so it relies on the rule above, which lets none go.
    kept = tx.keeps_rule("a new household gets the next number", numbers_go_in_turn(before, after))
    proved require kept

    // ## Orders

    kept = tx.keeps_rule(
      "only a household changes its order, if it has an account",
      only_own_orders(before, after, tx),
    )
    proved require kept

    // This relies on the rule above, which stops an order from being removed or misfiled.
    kept = tx.keeps_rule(
      "a change to a week's order raises its revision",
      revisions_count_changes(before, after),
    )
    proved require kept

    // ## The flock and the packing list

    kept = tx.keeps_rule(
      "only a keeper changes the flock's details",
      keeper_changes_flock(before, after, tx),
    )
    proved require kept

    kept = tx.keeps_rule("only a keeper ticks off a share", keeper_ticks_off(before, after, tx))
    proved require kept

    // ## Money

    kept = tx.keeps_rule(
      "only a keeper gives a household its own price",
      keeper_sets_prices(before, after, tx),
    )
    proved require kept

    kept = tx.keeps_rule(
      "only a keeper records or voids an entry",
      keeper_records_entries(before, after, tx),
    )
    proved require kept

    // This relies on the rule above, which files each entry under its own household.
    kept = tx.keeps_rule(
      "an entry never changes, except to be voided",
      entries_are_only_voided(before, after),
    )
    proved require kept

    // ## Accounts

    tx.guard_rule("only a keeper can set someone else's name", only_own_name(before, after, tx))

    // ## What the rules keep true of all the rows
    // Other proofs rely on these two, which never run. The `if` leaves out the tests, which break
    // rules on purpose. package.stet lets no other code skip a proof.
    if not tx.skips_proof {
      // Weeks stay fixed, so a new week's shares are later than all the others.
      proved require if before.has_no_stray_shares() { after.has_no_stray_shares() }

      // Numbers go in turn and stay, so no two are the same, and a tie is always settled.
      proved require if before.is_numbered() { after.is_numbered() }
    }
  }
}
