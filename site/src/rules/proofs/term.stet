part of term

proof fn rack_is_what_waits(term: Term) {
  spec waiting = term.wares.filter(ware => ware.is_waiting_in(term.week()))
  claim term.work().rack()
    == shelves_of(term.week()).map(width => Kind.shelf(width))
      + waiting.map(ware => Kind.pot(ware.pot))
}

// A ware's place among those that are waiting is the number of them that come before it.
proof fn places_among_waiting(wares: [Ware], week: Int) {
  spec waiting = wares.filter(ware => ware.is_waiting_in(week))
  claim every number, it in wares {
    if it.is_waiting_in(week) {
      waiting.get(wares[..number].count(ware => ware.is_waiting_in(week))) == it
    }
  }

  if not wares.is_empty() { places_among_waiting(wares[..wares.size - 1], week) }
}

spec fn ware_in_place(wares: [Ware], week: Int, place: Int) -> Int {
  require 0 <= place < wares.count(ware => ware.is_waiting_in(week))
  claim 0 <= result < wares.size and wares[result].is_waiting_in(week)
  claim wares[..result].count(ware => ware.is_waiting_in(week)) == place

  rest = wares[..wares.size - 1]
  if place < rest.count(ware => ware.is_waiting_in(week)) {
    ware_in_place(rest, week, place)
  } else {
    rest.size
  }
}

proof fn each_piece_has_one_result(stack: Stack, results: [Fired]) {
  require results == fire(stack)
  claim every a in results {
    every b in results { a.pot.id != b.pot.id or a == b }
  }
}
