import ./plan { empty_plan }

const first = jobs[0]

test "the first job is open at first, and in place of one that the game doesn't have" {
  expect JobBook().open_job() == first
  expect JobBook { open: "raku-night" }.open_job() == first
}

test "each job can be turned to, and none is taken for the term" {
  var book = JobBook()
  for job in jobs {
    book.turn_to(none)
    expect book.open_job() is none
    book.turn_to(job)
    expect book.open_job() == job
  }
}

test "a move is dropped if its tab missed a move of a piece, or of the damper" {
  var book = JobBook()
  newer = each(first.example, Plan { ..empty_plan, damper: :closed })
  book.restack(first, empty_plan, newer)
  book.restack(first, empty_plan, Plan { placements: [(1, 4, 0)], damper: :open })
  expect book.plan_for(first) == newer and book.plan_for(jobs[1]) == empty_plan
}

test "the best points and the best stars may be from different firings" {
  var book = JobBook()
  book.record(first, Score { points: 54, stars: 3, spoiled: 0 })
  book.record(first, Score { points: 57, stars: 2, spoiled: 1 })
  expect book.best_of(first) == Best { points: 57, stars: 3 } and book.best_of(jobs[1]) == Best {}
}
