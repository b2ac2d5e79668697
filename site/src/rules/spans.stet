// Lemmas about things that stand side by side. Each takes up `length` columns from its `start`,
// and one whose length is 0 isn't there.
import ./parts { Part }

// If no two share a column, adding up their lengths is the same as counting the columns in use.
pub proof fn lengths_count_columns(
  parts: [Part],
  start: fn(Part) -> Int,
  length: fn(Part) -> Int,
  from: Int,
  to: Int,
) {
  require from <= to
  require every part in parts {
    length(part) == 0 or from <= start(part) < start(part) + length(part) <= to
  }

  require every i, a in parts {
    every j, b in parts {
      i == j
        or length(a) == 0
        or length(b) == 0
        or start(a) + length(a) <= start(b)
        or start(b) + length(b) <= start(a)
    }
  }

  claim parts.sum(length) == range_list(from, to)
    .count(column => parts.any(part => start(part) <= column < start(part) + length(part)))

  last = parts.last() else return
  rest = parts[..parts.size - 1]
  lengths_count_columns(rest, start, length, from, to)
  count_with_run(
    column => rest.any(part => start(part) <= column < start(part) + length(part)),
    column => parts.any(part => start(part) <= column < start(part) + length(part)),
    start(last),
    start(last) + length(last),
    from,
    to,
  )
}

// Bringing a run of free columns into use raises the count by as much of it as is in range.
proof fn count_with_run(
  was_used: fn(Int) -> Bool,
  is_used: fn(Int) -> Bool,
  left: Int,
  right: Int,
  from: Int,
  to: Int,
) {
  require every column in from..to {
    if left <= column < right {
      is_used(column) and not was_used(column)
    } else {
      is_used(column) == was_used(column)
    }
  }

  decreases to - from
  claim range_list(from, to).count(is_used)
    == range_list(from, to).count(was_used) + max(0, min(right, to) - max(left, from))

  if from < to { count_with_run(was_used, is_used, left, right, from, to - 1) }
}
