// The terms that the tests play, a week at a time.
import ./kilns { Damper }
import ./logbook { Logbook, term_from }
import ./parts { Part, Position }
import ./plan { Placement, Plan }
import ./stack { Stack }
import ./term { Term }

// Each piece is named as "cobalt mug" or "shelf 13", and has its left and bottom.
pub type Layout = List<(Text, Position, Position)>

// Nothing is spoiled, and nothing is charged.
pub const good: List<Layout> = [
  [
    ("shelf 13", 0, 4), ("shelf 7", 6, 7), ("bare soup bowl", 0, 5), ("bare soup bowl", 0, 6),
    ("bare soup bowl", 7, 5), ("bare rice bowl", 1, 7), ("bare rice bowl", 1, 8),
    ("bare rice bowl", 1, 9), ("oxblood mug", 2, 0), ("oxblood mug", 7, 0),
    ("turquoise cup", 6, 8), ("turquoise cup", 9, 8),
  ],
  [
    ("shelf 11", 1, 4), ("shelf 11", 0, 6), ("shelf 11", 11, 6), ("shelf 11", 0, 10),
    ("plum teapot", 3, 0), ("honey jug", 13, 0), ("plum cup", 18, 0), ("celadon soup bowl", 3, 7),
    ("cobalt mug", 12, 7), ("cobalt mug", 2, 11), ("cobalt mug", 6, 11),
    ("bare tall vase", 16, 7), ("bare tall vase", 19, 7),
  ],
  [
    ("shelf 7", 10, 8), ("shelf 10", 1, 10), ("shelf 17", 0, 13), ("shelf 10", 0, 15),
    ("plum cup", 3, 0), ("oxblood tall vase", 6, 0), ("oxblood tall vase", 12, 0),
    ("honey mug", 12, 9), ("bare cup", 1, 11), ("bare cup", 3, 11), ("bare cup", 6, 11),
    ("turquoise bud vase", 11, 14), ("turquoise bud vase", 14, 14),
    ("bare salad bowl", 1, 16), ("bare salad bowl", 1, 17),
  ],
  [
    ("shelf 13", 8, 4), ("shelf 13", 5, 8), ("shelf 9", 0, 6), ("shelf 9", 17, 6),
    ("oxblood moon jar", 2, 0), ("honey mug", 10, 0), ("celadon teapot", 14, 0),
    ("celadon teapot", 8, 9), ("honey cup", 10, 5), ("honey cup", 13, 5), ("honey cup", 5, 9),
    ("cobalt jug", 19, 7), ("plum mug", 1, 7),
  ],
]

// The good term, with its last mug fused to the wall.
pub fn with_fused_mug() -> List<Layout> {
  var weeks = copy good
  weeks[3][12] = ("plum mug", 0, 7)
  weeks
}

// The good term, with a cup that crowds the last floor, so that three pots are underdone.
pub fn with_extra_cup() -> List<Layout> {
  var weeks = copy good
  weeks[3].push(("plum cup", 22, 0))
  weeks
}

pub const bad: List<Layout> = [
  [
    ("shelf 13", 1, 4), ("oxblood mug", 2, 5), ("oxblood mug", 5, 5), ("plum teapot", 9, 5),
    ("honey mug", 6, 0), ("bare rice bowl", 2, 0),
  ],
  [("plum teapot", 1, 0)],
]

pub const idle: List<Layout> = [
  [("oxblood mug", 6, 0)],
  [("oxblood mug", 0, 0), ("plum cup", 3, 0), ("plum cup", 5, 0), ("plum cup", 7, 0)],
  [("plum teapot", 6, 0), ("bare tall vase", 0, 0)],
  [("bare cup", 0, 0)],
]

fn short_name(piece: Part) -> Text { piece.pot()?.name() else "shelf {piece.width()}" }

pub fn plan_in(term: Term, layout: Layout, damper: Damper) -> Plan {
  var placements = List<Placement>()
  for (name, left, bottom) in layout {
    piece = term.work().stock().first_where(piece => {
      short_name(piece) == name and not placements.any(placed => placed.0 == piece.id)
    }) else panic("the rack has no {name}")

    placements.push((piece.id, left, bottom))
  }

  Plan { placements, damper }
}

pub fn stack_in(term: Term, layout: Layout) -> Stack {
  term.work().stack_from(plan_in(term, layout, :open)) else panic("the layout can't stand")
}

pub fn played(weeks: [Layout]) -> Term {
  var term = Term()
  for layout in weeks { term = term.after(stack_in(term, layout)) }
  term
}

pub fn load(edit book: Logbook, layout: Layout, damper: Damper = :open) {
  book.restack(copy book, plan_in(term_from(book.fired_plans()), layout, damper))
}

pub fn play(edit book: Logbook, weeks: [Layout]) {
  for layout in weeks {
    load(edit book, layout)
    expect book.light(copy book)
  }
}
