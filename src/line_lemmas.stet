// Lemmas for the proofs about the line.
part of line_spec

pub type ShareRow = ((Date, Int), Private<Share>)

// Adding up a household's own shares, in any order, gives the same as going through everyone's.
pub proof fn own_rows_are_enough(own: [ShareRow], all: [ShareRow], id: Str) {
  require own.all_distinct(row => row.0), all.all_distinct(row => row.0)
  require every row in own { any other in all { identical(other, row) } }
  require every other in all { if other.1.owner == id { any row in own { identical(other, row) } } }
  claim own.sum(row => shortfall(row.1, id)) == all.sum(row => shortfall(row.1, id))
  decreases all.size

  last = all.last() else return
  rest = all[..all.size - 1]
  if own.find_where(row => identical(row, last)) is some(at) {
    sum_without(own, at, row => shortfall(row.1, id))
    distinct_without(own, at, row => row.0)
    own_rows_are_enough(own.without(at), rest, id)
  } else {
    own_rows_are_enough(own, rest, id)
  }
}
