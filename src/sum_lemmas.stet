// Lemmas about adding up a table's rows. The proofs of the line and of balances both use them.

// Adding up just the rows that count, in any order, gives the same as going through them all.
pub proof fn own_rows_are_enough<K: Exact, V: Exact>(
  own: [(K, V)],
  all: [(K, V)],
  amount: fn((K, V)) -> Int,
) {
  require own.all_distinct(row => row.0), all.all_distinct(row => row.0)
  require every row in own {
    any other in all { identical(other, row) }
  }

  require every other in all {
    if amount(other) != 0 {
      any row in own { identical(other, row) }
    }
  }

  claim own.sum(amount) == all.sum(amount)
  decreases all.size

  last = all.last() else return
  rest = all[..all.size - 1]
  if own.find_where(row => identical(row, last)) is some(at) {
    sum_without(own, at, amount)
    distinct_without(own, at, row => row.0)
    own_rows_are_enough(own.without(at), rest, amount)
  } else {
    own_rows_are_enough(own, rest, amount)
  }
}

// The same, where just one row that counts is missing from `own`.
pub proof fn one_more_row_counts<K: Exact + Equal, V: Exact>(
  own: [(K, V)],
  all: [(K, V)],
  at: Int,
  amount: fn((K, V)) -> Int,
) {
  require own.all_distinct(row => row.0), all.all_distinct(row => row.0), 0 <= at < all.size
  require every row in own {
    row.0 != all[at].0 and any other in all { identical(other, row) }
  }

  require every other in all {
    if amount(other) != 0 and other.0 != all[at].0 {
      any row in own { identical(other, row) }
    }
  }

  claim own.sum(amount) + amount(all[at]) == all.sum(amount)

  own_rows_are_enough(own + [all[at]], all, amount)
}
