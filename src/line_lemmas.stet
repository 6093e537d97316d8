// Lemmas for the proofs about the line.
part of line_spec

// Two states may differ in every order, skip and name, and still have the same line. So a place
// holds until the round or its history changes, and gives none of those three away.
pub proof fn only_ranks_set_the_line(
  db: State,
  line: [Request],
  monday: Date,
  other_db: State,
  other_line: [Request],
  other_monday: Date,
) {
  require db.is_numbered(), have_same_ranks(db, other_db)
  require is_the_line(db, line, monday), is_the_line(other_db, other_line, other_monday)
  claim line.size == other_line.size
    and every at in 0..line.size { line[at].id == other_line[at].id }

  ranks_rise(db, line, monday)
  ranks_rise(other_db, other_line, other_monday)
  (ranks, other_ranks) = (line.map(rank), other_line.map(rank))
  prove every request in line {
    any other in other_line { identical(rank(request), rank(other)) }
  }

  prove every other in other_line {
    any request in line { identical(rank(request), rank(other)) }
  }

  same_members_sorted(ranks, other_ranks, is_ahead)
  prove every at in 0..line.size { identical(ranks[at], other_ranks[at]) }
}

pub spec fn have_same_ranks(db: State, other_db: State) -> Bool {
  db.households.count_in(:all) == other_db.households.count_in(:all) and every id: Text {
    db.households.row(id)?.status == other_db.households.row(id)?.status
      and db.households.row(id)?.number == other_db.households.row(id)?.number
      and missed_by(db, id) == missed_by(other_db, id)
      and empty_weeks_of(db, id) == empty_weeks_of(other_db, id)
  }
}

pub proof fn one_line_settles_a_place(
  db: State,
  line: [Request],
  monday: Date,
  id: Str,
  told: Place?,
) {
  require is_the_line(db, line, monday), dealing.is_place_in(line, id, told)
  claim is_its_place(db, id, told)

  prove every other: List<Request> {
    every day: Date {
      if db.is_numbered() and is_the_line(db, other, day) { dealing.is_place_in(other, id, told) }
    }
  } by {
    only_ranks_set_the_line(db, line, monday, db, other, day)
  }
}

data Rank { head_start: Int, missed: Int, number: Int, id: Text }

spec fn rank(request: Request) -> Rank {
  Rank {
    head_start: dealing.head_start(request.empty_weeks),
    missed: request.missed,
    number: request.number,
    id: request.id,
  }
}

spec fn is_ahead(a: Rank, b: Rank) -> Bool {
  if a.head_start != b.head_start { return a.head_start > b.head_start }
  a.missed > b.missed or (a.missed == b.missed and a.number < b.number)
}

proof fn ranks_rise(db: State, line: [Request], monday: Date) {
  require db.is_numbered(), is_the_line(db, line, monday)
  claim line.map(rank).strictly_sorted(is_ahead)
}
