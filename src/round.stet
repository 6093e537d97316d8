// The week that's being dealt, and confirming it.
import calls { Seen }
import time { Date }
import server/backend { Now, Staff, Tx }
import server/private_rows { Private }
import ../share/cartons { Stock }
import ../share/dealing { Request, Share }
import ../share/refusals { orders_changed }
import ./access
import ./line_spec { is_the_line }
import ./notices
import ./state { State, Week }

// All that a week's shares depend on, apart from the cartons on hand.
pub data Sheet { monday: Date, line: List<Request> }

fn Sheet.new(db: State, keeper: Staff, monday: Date) -> Sheet {
  Sheet { monday, line: access.line(db, keeper, monday) }
}

export query sheet(keeper: Staff, db: State, now: Now) -> Sheet {
  Sheet(db, keeper, db.open_week(now))
}

// `seen` comes from the browser, so it's only compared. The shares are dealt from the saved orders.
export mutation confirm(
  keeper: Staff,
  edit db: State,
  edit tx: Tx,
  seen: Seen<Sheet>,
  on_hand: Stock,
) {
  claim if succeeds { is_the_line(old db, seen.value.line, seen.value.monday) }

  monday = seen.value.monday
  check_is_open(db, tx.now, monday)
  if monday != db.flock.today(tx.now).monday() { fail calls.invalid("That week hasn't begun yet.") }

  current = Sheet(db, keeper, monday)
  seen.check_unchanged(current, message: orders_changed)
  shares = dealing.deal(current.line, on_hand)
  save_shares(edit db, monday, shares)
  db.weeks.insert(monday, Week { on_hand })
  notices.queue(db, edit tx, keeper, monday, shares)
}

fn save_shares(edit db: State, monday: Date, shares: [Share]) {
  proved require every share in shares {
    db.has_ordered(private_rows.read_as(share.request.id), monday, share.request.asked)
  }

  for index, share in shares {
    // Each row is as it was, or is one of this week's and follows an order.
    invariant every key: (Date, Int) {
      identical(db.shares.row(key), (old db).shares.row(key))
        or (key.0 == monday
          and db.shares.row(key) is some(stored)
          and stored.read(private_rows.read_as(stored.owner)) is some(saved)
          and (old db).has_ordered(private_rows.read_as(stored.owner), monday, saved.request.asked))
    }

    db.shares.insert((monday, index + 1), Private(share.request.id, share))
  }
}

pub fn check_is_open(db: State, now: Moment, monday: Date) {
  if db.weeks.has(monday) {
    fail calls.invalid("That week has already been confirmed, and can't be changed.")
  }

  if monday < db.open_week(now) { fail calls.invalid("That week is over.") }
}
