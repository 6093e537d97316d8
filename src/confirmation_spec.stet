// What confirming a week has to do to the saved shares. `round.confirm` claims `is_dealt` of each
// week that it saves, and no_long_wait.stet and money_spec.stet go on from there. It never runs.
import time { Date }
import server/private_rows
import ../share/dealing { Request, Share }
import ./line_spec { is_the_line }
import ./state { State }

pub spec data Confirmation {
  before: State,
  after: State,
  monday: Date,
  line: List<Request>,
  shares: List<Share>,
}

// The week is dealt along the true line, saved, and later than any other.
pub spec fn is_dealt(week: Confirmation) -> Bool {
  is_the_line(week.before, week.line, week.monday)
    and dealing.is_dealt_along(week.line, week.shares)
    and week.shares.size < Int.max_value()  // so that each place is an Int
    and adds_just(week.before, week.after, week.monday, week.shares)
    and every key: (Date, Int) { week.before.shares.row(key) is none or key.0 < week.monday }
}

// Each share is filed under its place and its own household, and no other row changes.
pub spec fn adds_just(before: State, after: State, monday: Date, shares: [Share]) -> Bool {
  every key: (Date, Int) {
    if key.0 == monday and 1 <= key.1 <= shares.size {
      share = shares[key.1 - 1]
      after.shares.row(key) is some(stored)
        and stored.read(private_rows.read_as(share.request.id)) == share
    } else {
      identical(after.shares.row(key), before.shares.row(key))
    }
  }
}

pub spec fn got(week: Confirmation, id: Str) -> Int {
  week.shares.first_where(share => share.request.id == id)?.got else 0
}

pub spec fn has_asked(week: Confirmation, id: Str) -> Bool {
  any share in week.shares { share.request.id == id and share.request.asked > 0 }
}
