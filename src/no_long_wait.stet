// Proves how a confirmed week moves a household's empty weeks, and from that, that one with two
// isn't kept waiting while another is served twice. Nothing calls this code.
import ./confirmation_spec { Confirmation, got, has_asked, is_dealt }
import ./line_spec { empty_weeks_of, is_empty_week, saved_share }
import ./state { State }
import ./sum_lemmas { one_more_row_counts, own_rows_are_enough }

// Between two confirmations, anything may change but the saved shares.
pub spec fn is_season(weeks: [Confirmation]) -> Bool {
  (every week in weeks { is_dealt(week) }) and every at in 1..weeks.size {
    identical(weeks[at].before.shares, weeks[at - 1].after.shares)
  }
}

// Through any run of weeks in which the household asks and gets none, another gets one at most.
pub proof fn nobody_else_gets_two_first(weeks: [Confirmation], id: Str, other: Str) {
  require is_season(weeks), weeks.size > 0, empty_weeks_of(weeks[0].before, id) >= 2
  require every week in weeks { has_asked(week, id) and got(week, id) == 0 }

  spec dealt = weeks.sum(week => got(week, other))
  spec latest = weeks[weeks.size - 1].after
  claim 0 <= dealt <= 1

  // Whoever has had that carton is now behind, so can't get a second sooner in the next deal.
  claim empty_weeks_of(latest, id) >= 2
  claim if dealt == 1 { empty_weeks_of(latest, other) < empty_weeks_of(latest, id) }

  decreases weeks.size

  (earlier, last) = (weeks[..weeks.size - 1], weeks[weeks.size - 1])
  if earlier.last() is some(previous) {
    nobody_else_gets_two_first(earlier, id, other)
    only_shares_set_the_count(previous.after, last.before, id)
    only_shares_set_the_count(previous.after, last.before, other)
  }

  a_week_moves_the_count(last, id)
  a_week_moves_the_count(last, other)
  only_those_ahead_get_one(last, id, other)
}

proof fn only_shares_set_the_count(db: State, later: State, id: Str) {
  require identical(db.shares, later.shares)
  claim empty_weeks_of(db, id) == empty_weeks_of(later, id)

  sum_same(
    db.shares.entries(),
    row => Int(is_empty_week(db, row.0, id)),
    row => Int(is_empty_week(later, row.0, id)),
  )
}

proof fn only_those_ahead_get_one(week: Confirmation, id: Str, other: Str) {
  require is_dealt(week), empty_weeks_of(week.before, id) >= 2
  require has_asked(week, id), got(week, id) == 0
  claim 0 <= got(week, other) <= 1
  claim if empty_weeks_of(week.before, other) < empty_weeks_of(week.before, id) {
    got(week, other) == 0
  }
}

// A carton clears the count. A week that's skipped, paused or spent off the round leaves it alone.
pub proof fn a_week_moves_the_count(week: Confirmation, id: Str) {
  require is_dealt(week)
  claim empty_weeks_of(week.after, id)
    == if got(week, id) > 0 {
      0
    } else {
      empty_weeks_of(week.before, id) + Int(has_asked(week, id))
    }

  if got(week, id) > 0 { a_carton_clears_them(week, id) } else { no_carton_keeps_them(week, id) }
}

proof fn a_carton_clears_them(week: Confirmation, id: Str) {
  require is_dealt(week), got(week, id) > 0
  claim empty_weeks_of(week.after, id) == 0

  at = week.shares.find_where(share => share.request.id == id) else return
  prove saved_share(week.after, (week.monday, at + 1), id) == week.shares[at]
  prove every row in week.after.shares.entries() { not is_empty_week(week.after, row.0, id) }
}

proof fn no_carton_keeps_them(week: Confirmation, id: Str) {
  require is_dealt(week), got(week, id) == 0
  claim empty_weeks_of(week.after, id) == empty_weeks_of(week.before, id) + Int(has_asked(week, id))

  if week.shares.find_where(share => share.request.id == id) is some(place) {
    prove saved_share(week.after, (week.monday, place + 1), id) == week.shares[place]
  }

  (before, after) = (week.before, week.after)
  (old_rows, rows) = (before.shares.entries(), after.shares.entries())
  prove every row in old_rows {
    is_empty_week(after, row.0, id) == is_empty_week(before, row.0, id)
  }

  sum_same(
    old_rows,
    row => Int(is_empty_week(after, row.0, id)),
    row => Int(is_empty_week(before, row.0, id)),
  )
  if rows.find_where(row => row.0.0 == week.monday and row.1.owner == id) is some(at) {
    prove is_empty_week(after, rows[at].0, id) == has_asked(week, id)
    one_more_row_counts(old_rows, rows, at, row => Int(is_empty_week(after, row.0, id)))
  } else {
    prove not has_asked(week, id)
    own_rows_are_enough(old_rows, rows, row => Int(is_empty_week(after, row.0, id)))
  }
}
