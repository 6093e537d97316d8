// The week that's being dealt, and confirming it.
import calls { Seen }
import time { Date }
import server/backend { Now, Staff, Tx }
import server/private_rows { Private }
import ../share/cartons { Stock }
import ../share/dealing { Request, Share }
import ../share/refusals { orders_changed }
import ./access
import ./confirmation_spec { Confirmation, adds_just, is_dealt }
import ./line_spec { is_the_line }
import ./notices
import ./roles { Role }
import ./state { State, Week }

// All that a week's shares and charges depend on, apart from the cartons on hand.
pub data Sheet { monday: Date, line: List<Request> }

fn Sheet.new(db: State, keeper: Staff, monday: Date) -> Sheet {
  Sheet { monday, line: access.line(db, keeper, monday) }
}

export query sheet(keeper: Staff, db: State, now: Now) -> Sheet {
  Sheet(db, keeper, db.open_week(now))
}

// `seen` comes from the browser, so it's only compared. The shares are dealt from the saved orders.
export mutation confirm(
  keeper: Staff,
  edit db: State,
  edit tx: Tx,
  seen: Seen<Sheet>,
  on_hand: Stock,
) {
  claim if succeeds { is_the_line(old db, seen.value.line, seen.value.monday) }

  // It adds this week, and touches no other.
  claim if succeeds {
    is_due(old db, old tx.now, seen.value.monday)
      and db.weeks.differs_only_at(old db.weeks, seen.value.monday)
  }

  // What's saved is the deal that the keeper's screen showed.
  claim if succeeds {
    db.weeks.row(seen.value.monday)?.on_hand == on_hand
      and adds_just(old db, db, seen.value.monday, dealing.deal(seen.value.line, on_hand))
  }

  // So what no_long_wait.stet and money_spec.stet prove holds of the weeks that are confirmed here.
  claim if succeeds and (old db).has_no_stray_shares() {
    is_dealt(Confirmation {
      before: old db,
      after: db,
      monday: seen.value.monday,
      line: seen.value.line,
      shares: dealing.deal(seen.value.line, on_hand),
    })
  }

  claim identical(db.ledger, old db.ledger)

  // A screen that's up to date is never refused.
  claim if keeper.role >= Role.staff.rank() and is_due(old db, old tx.now, seen.value.monday) {
    if access.line(old db, keeper, seen.value.monday) returns line {
      if line == seen.value.line { succeeds }
    }
  }

  monday = seen.value.monday
  check_is_open(db, tx.now, monday)
  if monday != db.flock.today(tx.now).monday() { fail calls.invalid("That week hasn't begun yet.") }

  current = Sheet(db, keeper, monday)
  seen.check_unchanged(current, message: orders_changed)
  shares = dealing.deal(current.line, on_hand)
  save_shares(edit db, monday, shares)
  db.weeks.insert(monday, Week { on_hand })
  notices.queue(db, edit tx, keeper, monday, shares)
}

// It's this week, and neither it nor a later one has been confirmed.
spec fn is_due(db: State, now: Moment, monday: Date) -> Bool {
  monday == db.flock.today(now).monday()
    and every confirmed: Date { db.weeks.row(confirmed) is none or confirmed < monday }
}

fn save_shares(edit db: State, monday: Date, shares: [Share]) {
  proved require every share in shares {
    db.has_ordered(private_rows.read_as(share.request.id), monday, share.request.asked)
      and db.has_price(private_rows.read_as(share.request.id), share.request.price)
  }

  claim adds_just(old db, db, monday, shares)

  for index, share in shares {
    invariant adds_just(old db, db, monday, shares[..index])

    db.shares.insert((monday, index + 1), Private(share.request.id, share))
  }
}

pub fn check_is_open(db: State, now: Moment, monday: Date) {
  if db.weeks.has(monday) {
    fail calls.invalid("That week has already been confirmed, and can't be changed.")
  }

  if monday < db.open_week(now) { fail calls.invalid("That week is over.") }
}
