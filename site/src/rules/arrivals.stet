// The weeks of a term, and the work that arrives in each. A saved term has only its plans, which
// refer to a pot by its place on that week's rack, so a change here changes what they mean.
import ./jobs { jobs }
import ./kilns { Kiln }
import ./parts { ShelfWidth }
import ./pots { Glaze, Pot, Shape, Week }

pub const members: List<Text> = ["Bo", "Ines", "Kenji", "Noor", "Tomas", "Wren"]

// Weeks 1 to 4 have the kilns and shelves of jobs 2 to 5.
pub fn kiln_of(week: Week) -> Kiln { jobs[week].work.kiln }
pub fn shelves_of(week: Week) -> List<ShelfWidth> { jobs[week].work.shelves }

pub data Arrival { week: Week, count: Size, pot: Pot }

pub const arrivals: List<Arrival> = [
  bare(1, "Bo", 3, :soup_bowl, to_come: :celadon),
  bare(1, "Noor", 3, :rice_bowl, to_come: :cobalt),
  glazed(1, "Ines", 2, :oxblood, :mug, promised_for: 1),
  glazed(1, "Tomas", 2, :honey, :mug),
  glazed(1, "Wren", 2, :turquoise, :cup),
  glazed(1, "Kenji", 1, :plum, :teapot, promised_for: 2),
  bare(2, "Bo", 2, :planter),
  glazed(2, "Ines", 3, :plum, :cup),
  glazed(2, "Tomas", 1, :honey, :jug, promised_for: 2),
  glazed(2, "Wren", 3, :cobalt, :mug),
  bare(2, "Kenji", 2, :tall_vase, to_come: :oxblood, promised_for: 3),
  bare(3, "Bo", 2, :salad_bowl),
  bare(3, "Noor", 4, :cup, to_come: :honey),
  glazed(3, "Tomas", 2, :celadon, :teapot),
  glazed(3, "Wren", 2, :turquoise, :bud_vase, promised_for: 3),
  glazed(4, "Ines", 2, :plum, :mug),
  glazed(4, "Wren", 1, :cobalt, :jug),
  glazed(4, "Kenji", 1, :oxblood, :moon_jar, promised_for: 4),
]

fn bare(
  week: Week,
  maker: Str,
  count: Size,
  shape: Shape,
  to_come: Glaze? = none,
  promised_for: Week? = none,
) -> Arrival {
  Arrival { week, count, pot: Pot { maker, shape, glaze_to_come: to_come, promised_for } }
}

fn glazed(
  week: Week,
  maker: Str,
  count: Size,
  glaze: Glaze,
  shape: Shape,
  promised_for: Week? = none,
) -> Arrival {
  Arrival { week, count, pot: Pot { maker, shape, glaze, promised_for } }
}

test "38 pots arrive, 13 of them in the first week" {
  expect [1, 2, 3, 4].map(week => arrivals.filter(lot => lot.week == week).sum(lot => lot.count))
    == [13, 11, 10, 4]
}

test "the weeks have the kilns and shelves of jobs 2 to 5" {
  weeks: List<Week> = [1, 2, 3, 4]
  expect weeks.map(week => kiln_of(week).name) == ["small", "gas", "bottle", "wood"]
  expect weeks.map(week => shelves_of(week))
    == [[13, 7], [11, 11, 11, 11], [17, 10, 10, 7], [13, 13, 9, 9]]
}

test "every pot is a member's, and has enough firings to be home when it's promised" {
  for lot in arrivals {
    expect members.has(lot.pot.maker)
    firings = if lot.pot.glaze_to_come is none { 1 } else { 2 }
    if lot.pot.promised_for is some(week) { expect lot.week + firings - 1 <= week }
  }
}
