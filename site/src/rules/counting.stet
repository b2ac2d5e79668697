// Lemmas about sums over parts, for the proofs of crowding and capacity.
import ./parts { Part }

// Each part takes up `length` columns from its `start`. If no two share a column, adding up their
// lengths is the same as counting the columns in use.
pub proof fn lengths_count_columns(
  parts: [Part],
  start: fn(Part) -> Int,
  length: fn(Part) -> Int,
  from: Int,
  to: Int,
) {
  require from <= to
  require every part in parts {
    length(part) == 0 or from <= start(part) < start(part) + length(part) <= to
  }

  require every i, a in parts {
    every j, b in parts {
      i == j
        or length(a) == 0
        or length(b) == 0
        or start(a) + length(a) <= start(b)
        or start(b) + length(b) <= start(a)
    }
  }

  claim parts.sum(length) == range_list(from, to)
    .count(column => parts.any(part => start(part) <= column < start(part) + length(part)))

  last = parts.last() else return
  rest = parts[..parts.size - 1]
  lengths_count_columns(rest, start, length, from, to)
  count_with_run(
    column => rest.any(part => start(part) <= column < start(part) + length(part)),
    column => parts.any(part => start(part) <= column < start(part) + length(part)),
    start(last),
    start(last) + length(last),
    from,
    to,
  )
}

// Bringing a run of free columns into use raises the count by as much of it as is in range.
proof fn count_with_run(
  was_used: fn(Int) -> Bool,
  is_used: fn(Int) -> Bool,
  left: Int,
  right: Int,
  from: Int,
  to: Int,
) {
  require every column in from..to {
    if left <= column < right {
      is_used(column) and not was_used(column)
    } else {
      is_used(column) == was_used(column)
    }
  }

  decreases to - from
  claim range_list(from, to).count(is_used)
    == range_list(from, to).count(was_used) + max(0, min(right, to) - max(left, from))

  if from < to { count_with_run(was_used, is_used, left, right, from, to - 1) }
}

// If each debtor's debt is paid by the payers, and none pays more than its means, the debts add up
// to no more than the means.
pub proof fn debts_within_means(
  debtors: [Part],
  payers: [Part],
  paid: fn(Part, Part) -> Int,
  debt: fn(Part) -> Int,
  means: fn(Part) -> Int,
) {
  require every debtor in debtors { debt(debtor) <= payers.sum(payer => paid(debtor, payer)) }
  require every payer in payers { debtors.sum(debtor => paid(debtor, payer)) <= means(payer) }
  claim debtors.sum(debt) <= payers.sum(means)

  sum_by_rows_or_columns(
    debtors,
    payers,
    paid,
    debtor => payers.sum(payer => paid(debtor, payer)),
    payer => debtors.sum(debtor => paid(debtor, payer)),
  )
}

// The sum of terms of which at most one isn't 0.
pub proof fn lone_term(parts: [Part], term: fn(Part) -> Int) {
  require every i, a in parts {
    every j, b in parts { i == j or term(a) == 0 or term(b) == 0 }
  }

  claim every part in parts { term(part) == 0 or parts.sum(term) == term(part) }
  claim parts.sum(term) == 0 or any part in parts { parts.sum(term) == term(part) }

  if not parts.is_empty() { lone_term(parts[..parts.size - 1], term) }
}

// A sum with no negative terms is at least any one of them, and any two.
pub proof fn terms_within_sum(parts: [Part], term: fn(Part) -> Int) {
  require every part in parts { term(part) >= 0 }
  claim every a in parts { term(a) <= parts.sum(term) }
  claim every a in parts {
    every b in parts { a == b or term(a) + term(b) <= parts.sum(term) }
  }

  if not parts.is_empty() { terms_within_sum(parts[..parts.size - 1], term) }
}
