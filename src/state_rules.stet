// The condition of each rule in `State.rules`, in the same order. Each compares the State before a
// change and after. state.tests and notices.tests break each rule on purpose.
part of state

fn is_by_keeper(tx: saved_state.Tx) -> Bool { tx.role >= Role.staff.rank() }

// ## Weeks

fn weeks_stay_fixed(before: State, after: State) -> Bool {
  after.weeks.all_old_rows(before.weeks, _ => false)
    and after.shares.all_changes(before.shares, ((monday, _), _, _) => {
      not before.weeks.has(monday) and after.weeks.has(monday)
    })
}

fn keeper_confirms_in_time(before: State, after: State, tx: saved_state.Tx) -> Bool {
  after.weeks.all_changes(before.weeks, (monday, _, _) => {
    is_by_keeper(tx) and monday == before.flock.today(tx.now).monday()
  })
}

// A Share can't hold more than it asks for, and isn't short if it asks for none. So this means that
// nobody gets more than their order, and that no skipped week counts as short.
fn shares_follow_orders(before: State, after: State) -> Bool {
  after.shares.all_changes(before.shares, ((monday, _), _, later) => {
    stored = later else return true
    reader = private_rows.read_as(stored.owner)
    stored.read(reader) is some(share) and before.has_ordered(reader, monday, share.request.asked)
  })
}

// Whether the reader's household is on the round, and asks for just so many cartons that week.
pub fn State.has_ordered(self, reader: private_rows.Reader, monday: Date, count: Int) -> Bool {
  @households.get(reader.owner)?.status == :on_round
    and @orders.get(reader.owner) is some(stored)
    and stored.read(reader) is some(order)
    and order.asked(monday) == count
}

fn shares_follow_prices(before: State, after: State) -> Bool {
  after.shares.all_changes(before.shares, (_, _, later) => {
    stored = later else return true
    reader = private_rows.read_as(stored.owner)
    stored.read(reader) is some(share) and before.has_price(reader, share.request.price)
  })
}

// Whether that's what the reader's household pays for a carton.
pub fn State.has_price(self, reader: private_rows.Reader, price: Price) -> Bool {
  own = @own_prices.get(reader.owner) else return price == @flock.price
  own.read(reader) == price
}

fn one_share_each(before: State, after: State) -> Bool {
  after.weeks.all_changes(before.weeks, (monday, _, _) => {
    owners = after.shares.all().under(monday).map(row => copy row.value().owner)
    Set.of(owners).size == owners.size
  })
}

fn weeks_add_up(before: State, after: State) -> Bool {
  after.weeks.all_changes(before.weeks, (monday, _, later) => {
    var asked = 0, got = 0
    for stored in after.shares.all().under(monday).values() {
      share = opened(stored)
      asked += share.request.asked
      got += share.got
    }

    got == min(asked, later?.on_hand else 0)
  })
}

fn weeks_follow_the_line(before: State, after: State) -> Bool {
  after.weeks.all_changes(before.weeks, (monday, _, later) => {
    var shares = List<Share>()
    for ((_, place), stored) in after.shares.all().under(monday).to_list() {
      share = opened(stored)
      if place != shares.size + 1 or share.request.id != stored.owner { return false }
      if not has_true_rank(before, share.request) { return false }
      shares.push(share)
    }

    line = dealing.line_up(shares.map(share => copy share.request))
    shares.size == before.households.all().values().count(it => it.status == :on_round)
      and shares == dealing.deal(line, later?.on_hand else 0)
  })
}

fn has_true_rank(db: State, request: dealing.Request) -> Bool {
  past = db.shares.all_with_key(it => it.household, request.id).values()
  var empty_weeks = 0
  for stored in past {
    share = opened(stored)
    if share.got > 0 { empty_weeks = 0 } else if share.request.asked > 0 { empty_weeks += 1 }
  }

  request.number == db.households.get(request.id)?.number
    and request.empty_weeks == empty_weeks
    and request.missed == past.sum(stored => Int(opened(stored).short()))
}

fn opened(stored: Private<Share>) -> read Share {
  stored.read(private_rows.read_as(stored.owner)) else never
}

// ## Households

// Anyone else may only ask to join, or edit their own household and leave its status as it is.
fn keeper_decides_the_round(before: State, after: State, tx: saved_state.Tx) -> Bool {
  is_by_keeper(tx) or after.households.all_changes(before.households, (id, earlier, later) => {
    id == tx.user_id and later?.status == some(earlier?.status else :waiting)
  })
}

fn leavers_have_no_mail(before: State, after: State, tx: saved_state.Tx) -> Bool {
  after.households.all_changes(before.households, (id, earlier, later) => {
    has_left = earlier?.status == :on_round and later?.status != :on_round
    not (has_left and notices.is_waiting_for(tx, id))
  })
}

fn identities_stay(before: State, after: State) -> Bool {
  after.households.all_changes(before.households, (_, earlier, later) => {
    earlier is none
      or (later?.number == earlier?.number and later?.has_account == earlier?.has_account)
  })
}

fn numbers_go_in_turn(before: State, after: State) -> Bool {
  (count_before, count_after) = (before.households.size(), after.households.size())
  after.households.all_changes(before.households, (_, earlier, later) => {
    earlier is not none or (later?.number == count_before and count_after == count_before + 1)
  })
}

// ## Orders

fn only_own_orders(before: State, after: State, tx: saved_state.Tx) -> Bool {
  after.orders.all_changes(before.orders, (id, _, later) => {
    later?.owner == id
      and (id == tx.user_id
        or (is_by_keeper(tx) and after.households.get(id)?.has_account == false))
  })
}

// A revision never goes down, so one that's as it was on the keeper's screen means that the order
// hasn't changed at any time since.
fn revisions_count_changes(before: State, after: State) -> Bool {
  after.orders.all_changes(before.orders, (id, earlier, later) => {
    (some(old_row), some(new_row)) = (earlier, later) else return true
    reader = private_rows.read_as(id)
    old_order = old_row.read(reader) else return true
    new_row.read(reader) is some(new_order) and is_counted_in_every_week(old_order, new_order)
  })
}

// A keeper's screen may be for any week, since the clock and the time zone can both go back.
pub fn is_counted_in_every_week(earlier: Order, later: Order) -> Bool {
  claim if result {
    every monday: Date { is_counted_in(monday, earlier, later) }
  }

  // The first test covers all the weeks that neither order names.
  has_kept_count(earlier.standing_changes, later.standing_changes, earlier.cartons != later.cartons)
    and earlier.skips.all(monday => is_counted_in(monday, earlier, later))
    and later.skips.all(monday => is_counted_in(monday, earlier, later))
    and earlier.own_numbers.all((monday, _) => is_counted_in(monday, earlier, later))
    and later.own_numbers.all((monday, _) => is_counted_in(monday, earlier, later))
    and earlier.week_changes.all((monday, _) => is_counted_in(monday, earlier, later))
    and later.week_changes.all((monday, _) => is_counted_in(monday, earlier, later))
}

fn is_counted_in(monday: Date, earlier: Order, later: Order) -> Bool {
  is_changed = earlier.cartons != later.cartons
    or earlier.skips.has(monday) != later.skips.has(monday)
    or earlier.own_numbers.get(monday) != later.own_numbers.get(monday)
  has_kept_count(earlier.revision_in(monday), later.revision_in(monday), is_changed)
}

fn has_kept_count(earlier: Int, later: Int, is_changed: Bool) -> Bool {
  if is_changed { later > earlier } else { later >= earlier }
}

// ## The flock and the packing list

fn keeper_changes_flock(before: State, after: State, tx: saved_state.Tx) -> Bool {
  is_by_keeper(tx) or after.flock == before.flock
}

fn keeper_ticks_off(before: State, after: State, tx: saved_state.Tx) -> Bool {
  after.collected.all_changes(before.collected, (_, _, _) => is_by_keeper(tx))
}

// ## Money

fn keeper_sets_prices(before: State, after: State, tx: saved_state.Tx) -> Bool {
  after.own_prices.all_changes(before.own_prices, (id, _, later) => {
    is_by_keeper(tx) and (later is none or later?.owner == id)
  })
}

fn keeper_records_entries(before: State, after: State, tx: saved_state.Tx) -> Bool {
  after.ledger.all_changes(before.ledger, ((id, _), _, later) => {
    is_by_keeper(tx) and later?.owner == id
  })
}

fn entries_are_only_voided(before: State, after: State) -> Bool {
  after.ledger.all_changes(before.ledger, ((id, _), earlier, later) => {
    reader = private_rows.read_as(id)
    old_entry = earlier?.read(reader) else return true
    later?.read(reader) is some(new_entry)
      and (new_entry == old_entry or new_entry == Entry { ..old_entry, is_void: true })
  })
}

// ## Accounts

fn only_own_name(before: State, after: State, tx: saved_state.Tx) -> Bool {
  is_by_keeper(tx) or after.names.all_changes(before.names, (id, _, _) => id == tx.user_id)
}

// ## What the rules keep true of all the rows

// Each share belongs to a confirmed week.
pub spec fn State.has_no_stray_shares(self) -> Bool {
  every key: (Date, Int) { @shares.row(key) is none or @weeks.row(key.0) is not none }
}

pub proof fn a_new_store_has_no_stray_shares() { claim State {}.has_no_stray_shares() }

// No two households have the same number, and the next to sign up will have a higher one than any.
pub spec fn State.is_numbered(self) -> Bool {
  every id: Text {
    if @households.row(id) is some(household) {
      household.number < @households.count_in(:all) and every other: Text {
        other == id or @households.row(other)?.number != household.number
      }
    }
  }
}

pub proof fn a_new_store_is_numbered() { claim State {}.is_numbered() }
