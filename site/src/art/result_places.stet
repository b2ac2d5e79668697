// Where each pot wears its result in the opened kiln: on itself, and as clear as it can be of the
// other results and the packs of cones.
import ../rules/cones { packs }
import ../rules/firing { Fired, fire }
import ../rules/parts { Part, Square }
import ../rules/stack { Stack }
import ./scale { unit, x_of, y_of }
import ./sizes { Lettering, Reach, good_badge_reach, niche_reach, spoiled_badge_reach, tag_reach }

// The middle of a result, in the picture's points. It's a mark unless it's a word.
pub data ResultPlace { x: Int, y: Int, is_word: Bool = false }

// A middle, in points, and how far a drawing reaches from it, in hundredths of a point.
data Extent { x: Int, y: Int, across: Int, upward: Int }

// What's wrong with a place for a mark, worst first. Each only breaks a tie in those before it.
data Drawbacks {
  hides_a_pack: Bool,
  // Each overlap's area is squared, so two small ones are better than one that's as large as both.
  cover_of_results: Int,
  depth_in_packs: Int,
  distance_from_wanted: Int,
  pots_touched: Int,
}

Drawbacks is Ordered

// A place is at least this many points inside its pot's squares, which keeps it on the clay.
const side_margin = 2
const end_margin = 3

pub fn results_of(stack: Stack, lettering: Lettering) -> List<(Fired, ResultPlace)> {
  // Each pot has its own result, once, and wears it where no other pot is.
  claim result.map(((fired, _)) => fired) == fire(stack)
  claim every (fired, place) in result { shows_at(stack, fired.pot, place) }

  shown_packs = packs(stack).map(pack => pack_extent(pack.square, lettering))
  var placed = fire(stack).map(fired => (fired, top_middle(fired.pot)))
  var taken = List<Extent>()
  turns = List.filled_by(placed.size, i => i).sorted_by(i => turn_of(stack, placed[i].0.pot))
  for i in turns {
    fired = copy placed[i].0
    place = best_place(stack, fired, lettering, shown_packs, taken)
    taken.push(extent_of(fired, place, lettering))
    placed[i] = (fired, place)
  }

  placed
}

// Whether a place is inside the pot's squares, and clear of any part that could hide it. The lower
// of two is drawn in front.
spec fn shows_at(stack: Stack, pot: Part, place: ResultPlace) -> Bool {
  10 * pot.left < place.x < 10 * pot.right()
    and 10 * pot.bottom < -place.y < 10 * pot.top()
    and every other in stack.parts {
      other == pot
        or other.bottom > pot.bottom
        or not (10 * other.left <= place.x <= 10 * other.right() and -place.y <= 10 * other.top())
    }
}

// Those with the least choice go first, which are nested bowls, starting level with a pack. The
// order of loading plays no part.
fn turn_of(stack: Stack, pot: Part) -> (Bool, Int, Int, Int) {
  rows_to_pack = packs(stack).map(pack => (pack.square.row - (pot.top() - 1)).abs()).min()
    else panic("a kiln has packs")
  (not is_nested(stack, pot), rows_to_pack, pot.bottom, pot.left)
}

fn is_nested(stack: Stack, pot: Part) -> Bool { stack.parts.any(outer => pot.nests_in(outer)) }

fn top_middle(pot: Part) -> ResultPlace {
  ResultPlace { x: x_of(pot.left + pot.right()) / 2, y: y_of(pot.top()) + unit / 2 }
}

// Every shape has clay all down its middle, and a bowl has it along its top row too. That row is
// all that shows of a nested bowl.
fn places_on(stack: Stack, pot: Part) -> List<ResultPlace> {
  require stack.parts.has(pot) and pot.is_pot()
  claim every place in result { shows_at(stack, pot, place) }

  middle = top_middle(pot)
  var found: List<ResultPlace> = [middle]
  if pot.is_bowl() {
    for x in x_of(pot.left) + side_margin..=x_of(pot.right()) - side_margin {
      found.push(ResultPlace { ..middle, x })
    }
  }

  if not is_nested(stack, pot) {
    for y in y_of(pot.top()) + end_margin..=y_of(pot.bottom) - end_margin {
      found.push(ResultPlace { ..middle, y })
    }
  }

  found
}

// A spoiled pot has a word if there's room for one, and any other has its mark.
fn best_place(
  stack: Stack,
  fired: Fired,
  lettering: Lettering,
  shown_packs: [Extent],
  taken: [Extent],
) -> ResultPlace {
  require stack.parts.has(fired.pot) and fired.pot.is_pot()
  claim shows_at(stack, fired.pot, result)

  places = places_on(stack, fired.pot)
  if lettering.has_words and not fired.outcome.is_good {
    if place_for_word(fired.pot, places, shown_packs + taken) is some(place) { return place }
  }

  wanted = wanted_for_mark(stack, fired, lettering)
  places.min_by(place => {
    mark = extent_of(fired, place, lettering)
    Drawbacks {
      hides_a_pack: shown_packs.any(pack => depth(mark, core_of(pack)) > 0),
      cover_of_results: taken.sum(other => area(mark, other).pow(2)),
      depth_in_packs: shown_packs.sum(pack => depth(mark, pack)),
      distance_from_wanted: distance(place, wanted),
      pots_touched: stack.pots().count(other => depth(mark, pot_extent(other)) > 0),
    }
  }) else panic("a pot has a place in its top row")
}

// A word has to be clear of all the others. It may be wider than its pot only if it's centered.
fn place_for_word(pot: Part, places: [ResultPlace], others: [Extent]) -> ResultPlace? {
  claim if result is some(word) {
    any place in places { (place.x, place.y) == (word.x, word.y) }
  }

  middle = top_middle(pot)
  clear = places.filter(place => {
    word = extent_at(place.x, place.y, tag_reach)
    stays_on_pot = place.x == middle.x or holds_across(pot, word)
    stays_on_pot and others.all(other => depth(word, other) == 0)
  })

  ResultPlace { ..try clear.min_by(place => distance(place, middle)), is_word: true }
}

// It's the middle of the pot's top row, but marks that are taller than a row go up a nest in a
// zigzag.
fn wanted_for_mark(stack: Stack, fired: Fired, lettering: Lettering) -> ResultPlace {
  (pot, middle) = (fired.pot, top_middle(fired.pot))
  reach = extent_of(fired, middle, lettering).upward.ceil_div(100)
  aside = if is_nested(stack, pot) and 2 * reach > unit { reach } else { 0 }
  ResultPlace { ..middle, x: middle.x + if pot.bottom % 2 == 0 { aside } else { -aside } }
}

fn distance(a: ResultPlace, b: ResultPlace) -> Int { (a.x - b.x).abs() + (a.y - b.y).abs() }

fn extent_at(x: Int, y: Int, reach: Reach) -> Extent {
  Extent { x, y, across: reach.across, upward: reach.upward }
}

fn extent_of(fired: Fired, place: ResultPlace, lettering: Lettering) -> Extent {
  if place.is_word { return extent_at(place.x, place.y, tag_reach) }
  badge = if fired.outcome.is_good { good_badge_reach } else { spoiled_badge_reach }
  extent_at(place.x, place.y, badge.enlarged(lettering.mark_percent))
}

fn pack_extent(square: Square, lettering: Lettering) -> Extent {
  (x, y) = (x_of(square.column) + unit / 2, y_of(square.row) - unit / 2)
  extent_at(x, y, niche_reach.enlarged(lettering.pack_percent))
}

// All but a pack's edges. A mark at the end of the narrowest bowl just clears this.
fn core_of(pack: Extent) -> Extent {
  Extent { ..pack, across: pack.across * 2 / 5, upward: pack.upward * 2 / 5 }
}

fn pot_extent(pot: Part) -> Extent {
  Extent {
    x: x_of(pot.left + pot.right()) / 2,
    y: y_of(pot.bottom + pot.top()) / 2,
    across: 50 * unit * pot.width(),
    upward: 50 * unit * pot.height(),
  }
}

fn holds_across(pot: Part, word: Extent) -> Bool {
  whole = pot_extent(pot)
  100 * (word.x - whole.x).abs() + word.across <= whole.across
}

// How far two drawings run into each other, across and upward.
fn overlap(a: Extent, b: Extent) -> (Int, Int) {
  (
    max(0, a.across + b.across - 100 * (a.x - b.x).abs()),
    max(0, a.upward + b.upward - 100 * (a.y - b.y).abs()),
  )
}

fn area(a: Extent, b: Extent) -> Int { overlap(a, b).0 * overlap(a, b).1 }
fn depth(a: Extent, b: Extent) -> Int { min(overlap(a, b).0, overlap(a, b).1) }
