// What's shown of one household's money, to itself or to a keeper.
import fields
import json { Json }
import time { Date }
import server/backend { User }
import ../share/money { EntryKind, Money, Price }
import ./access
import ./ledger { OwnPrice }
import ./state { State }

// The newest row is first.
pub data Statement {
  sign: Text,
  price: Price,
  own_price: OwnPrice,
  balance: Money,
  rows: List<StatementRow>,
}

// Replies have always called these "lines", and a page that's already open expects that.
pub Statement is Json { rows as "lines" }

// A week's `day` is its Monday. `amount` is what the row adds to the balance, unless it's void.
pub data StatementRow { day: Date, item: Item, amount: Money }

pub StatementRow is fields.Fields

pub type Item = week(Eggs) | entry(Recorded)
pub data Eggs { cartons: Int, price: Price }
pub data Recorded { number: Int, kind: EntryKind, note: Text, is_void: Bool }

pub fn Statement.new(db: State, user: User, id: Str) -> Statement {
  own_price = access.own_price(db, user, id)
  Statement {
    sign: db.flock.sign,
    price: own_price else db.flock.price,
    own_price: OwnPrice { price: own_price },
    balance: access.balance(db, user, id),
    rows: rows_of(db, user, id),
  }
}

const before_any_week = time.date(Moment.epoch())

fn rows_of(db: State, user: User, id: Str) -> List<StatementRow> {
  charged = access.past_shares(db, user, id).filter(((_, share)) => share.charge() > 0)
  weeks = charged.map(((monday, share)) => {
    eggs = Eggs { cartons: share.got, price: share.request.price }
    (monday, StatementRow { day: monday, item: :week(eggs), amount: share.charge() })
  })

  entries = access.entries(db, user, id).map(((number, entry)) => {
    recorded = Recorded { number, kind: entry.kind, note: entry.note, is_void: entry.is_void }
    amount = entry.kind.effect(entry.amount)
    row = StatementRow { day: entry.day, item: :entry(recorded), amount }
    (entry.after_week else before_any_week, row)
  })

  // The sort is stable, so each week is followed by the entries that were recorded after it.
  (weeks + entries).sorted_by(((week, _)) => week).reversed().map(((_, row)) => copy row)
}
