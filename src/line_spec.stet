// What the line has to be, in terms of the saved rows alone. Claims use these, and they never run.
part line_lemmas

import time { Date }
import server/private_rows { Private }
import ../share/dealing { Place, Request, Share }
import ./state { State }

// Each household on the round is there once, as it's saved, and in order of rank. A household's
// rank is its empty weeks, its missed cartons and its sign-up number.
pub spec fn is_the_line(db: State, line: [Request], monday: Date) -> Bool {
  has_everyone(db, line)
    and line.all_distinct(request => request.id)
    and dealing.is_in_order(line)
    and every request in line { is_latest(db, request, monday) and has_its_rank(db, request) }
}

// It's the household's place in any line that `round.confirm` could deal along. `State.rules` shows
// that the households are always numbered.
pub spec fn is_its_place(db: State, id: Str, told: Place?) -> Bool {
  every line: List<Request> {
    every monday: Date {
      if db.is_numbered() and is_the_line(db, line, monday) { dealing.is_place_in(line, id, told) }
    }
  }
}

pub spec fn has_everyone(db: State, requests: [Request]) -> Bool {
  every id: Text {
    if db.households.row(id)?.status == :on_round {
      any request in requests { request.id == id }
    }
  }
}

pub spec fn is_latest(db: State, request: Request, monday: Date) -> Bool {
  reader = private_rows.read_as(request.id)
  db.has_ordered(reader, monday, request.asked)
    and db.has_price(reader, request.price)
    and db.orders.row(request.id) is some(stored)
    and stored.read(reader)?.revision_in(monday) == request.revision
}

pub spec fn has_its_rank(db: State, request: Request) -> Bool {
  db.households.row(request.id) is some(household)
    and request.name == household.name
    and request.number == household.number
    and request.missed == missed_by(db, request.id)
    and request.empty_weeks == empty_weeks_of(db, request.id)
}

// This goes through every share that was ever saved, and doesn't use the index.
pub spec fn missed_by(db: State, id: Str) -> Int {
  db.shares.entries().sum(row => shortfall(row.1, id))
}

pub spec fn shortfall(stored: Private<Share>, id: Str) -> Int {
  share = stored.read(private_rows.read_as(id)) else return 0
  share.request.asked - share.got
}

pub spec fn empty_weeks_of(db: State, id: Str) -> Int {
  db.shares.entries().sum(row => Int(is_empty_week(db, row.0, id)))
}

// The household asked for eggs, and hasn't been dealt a carton in that week or since.
pub spec fn is_empty_week(db: State, key: (Date, Int), id: Str) -> Bool {
  saved_share(db, key, id) is some(share) and share.request.asked > 0 and every later: (Date, Int) {
    if later.0 >= key.0 and saved_share(db, later, id) is some(other) { other.got == 0 }
  }
}

// The share that's filed under this week and place, if it's this household's.
pub spec fn saved_share(db: State, key: (Date, Int), id: Str) -> Share? {
  (try db.shares.row(key)).read(private_rows.read_as(id))
}
