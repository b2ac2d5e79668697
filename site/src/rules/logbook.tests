import ./plan { with_damper_open }
import ./sample_terms { bad, good, idle, load, plan_in, play, with_extra_cup, with_fused_mug }

test "only a finished term sets a best, which may be negative" {
  var book = Logbook()
  play(edit book, good[..3])
  book.restart(book.bookmark())
  expect book.best is none
  play(edit book, idle)
  expect book.best == Best { points: -131, stars: 0 }
}

test "the best total and the best stars may be from different terms, and outlast a worse one" {
  var book = Logbook()
  for weeks in [with_fused_mug(), with_extra_cup(), idle] {
    play(edit book, weeks)
    book.restart(book.bookmark())
  }

  expect book == Logbook { restarts: 3, best: Best { points: 293, stars: 3 } }
}

test "nothing comes of a tab that missed a firing or a restart" {
  var book = Logbook()
  load(edit book, good[0])
  shown = copy book
  expect book.light(shown)

  // The new term's kiln is loaded just as the old one's was.
  if each(true, false) {
    book.restart(book.bookmark())
    load(edit book, good[0])
  }

  newest = copy book
  expect not book.light(shown)
  book.restack(shown, Plan { placements: [], damper: :closed })
  book.restart(shown.bookmark())
  expect book == newest
}

test "a tab that missed a move can't light the kiln" {
  var book = Logbook()
  load(edit book, good[0])
  shown = copy book
  load(edit book, bad[0])
  expect not book.light(shown) and book.fired.is_empty()
}

test "a finished term has no fifth week" {
  var book = Logbook()
  play(edit book, idle)
  book.restack(copy book, with_damper_open([(4, 0, 0)]))
  expect book.plan() == empty_plan and not book.light(copy book)
  expect json.try_decode<Logbook>(`{"fired":[[],[],[],[],[]]}`) is none
}

test "a tab that missed a move of the damper can neither light the kiln nor open it again" {
  var book = Logbook()
  load(edit book, good[0])
  shown = copy book
  load(edit book, good[0], :closed)
  book.restack(shown, empty_plan)
  expect not book.light(shown) and book.plan() == Plan { ..shown.plan(), damper: :closed }
}

test "a week stays as its damper fired it, and the next week or term starts with it open" {
  var book = Logbook()
  load(edit book, good[0], :closed)
  expect book.light(copy book) and book.damper == :open
  load(edit book, [], :closed)
  expect term_from(book.fired_plans()).total() == 31

  book.restart(book.bookmark())
  expect book.damper == :open
  play(edit book, good[..1])
  expect term_from(book.fired_plans()).total() == 45
}

test "a term from before kilns had dampers goes on, and closing one leaves its past weeks open" {
  week = plan_in(new_term, good[0], :open).placements
  var book = json.decode<Logbook>(json.fill(`{"restarts":2,"fired":[?],"plan":[]}`, week))
  expect book.damper == :open
  load(edit book, good[1], :closed)
  expect book.light(copy book)
  accounts = term_from(book.fired_plans()).accounts
  expect accounts.map(account => account.stack.damper) == [Damper.open, :closed]
  expect accounts[0].total() == 45
}
