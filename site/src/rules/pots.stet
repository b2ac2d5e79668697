// The work that the studio's members leave to be fired. Sizes are in whole units.
import ./zones { Cone }

pub type Length = Int where 1 <= it <= 99

pub table Shape | label: Str   | width: Length | height: Length | is_bowl: Bool | points: Int {
  cup           | "cup"        | 2             | 2              | false         | 2
  mug           | "mug"        | 3             | 3              | false         | 3
  bud_vase      | "bud vase"   | 2             | 4              | false         | 3
  planter       | "planter"    | 4             | 3              | false         | 4
  teapot        | "teapot"     | 5             | 3              | false         | 4
  jug           | "jug"        | 4             | 5              | false         | 5
  moon_jar      | "moon jar"   | 5             | 5              | false         | 6
  tall_vase     | "tall vase"  | 3             | 7              | false         | 6
  rice_bowl     | "rice bowl"  | 3             | 2              | true          | 2
  soup_bowl     | "soup bowl"  | 5             | 2              | true          | 3
  salad_bowl    | "salad bowl" | 7             | 2              | true          | 4
}

// A glaze melts properly in the zone that begins at its cone.
pub table Glaze | cone: Cone {
  turquoise     | :four
  cobalt        | :four
  honey         | :six
  celadon       | :six
  oxblood       | :ten
  plum          | :ten
}

pub const last_week = 4

pub type Week = Int where 1 <= it <= last_week

// A pot with no glaze is bare. Only in a term does a pot have a glaze to come, or a week that it's
// promised for.
pub data Pot {
  maker: Text,
  shape: Shape,
  glaze: Glaze? = none,
  glaze_to_come: Glaze? = none,
  promised_for: Week? = none,
}

// A glazed pot is nearer to being finished, so it's worth three bare ones.
pub fn Pot.points(self) -> Int {
  if @glaze is none { @shape.points } else { 3 * @shape.points }
}

// Such as "cobalt mug".
pub fn Pot.name(self) -> Text { "{@glaze?.name else "bare"} {@shape.label}" }

// Such as "Ines's cobalt mug".
pub fn Pot.full_name(self) -> Text { "{@maker}'s {@name()}" }

expect Pot { maker: "Ines", shape: :mug, glaze: :cobalt }.full_name() == "Ines's cobalt mug"
expect Pot { maker: "Bo", shape: :rice_bowl }.name() == "bare rice bowl"

// The first job's brief tells the player this.
test "blues need the cool zone, yellows and greens the warm, and reds the hot" {
  expect [Glaze.turquoise, :cobalt].all(glaze => glaze.cone.zone == :cool)
  expect [Glaze.honey, :celadon].all(glaze => glaze.cone.zone == :warm)
  expect [Glaze.oxblood, :plum].all(glaze => glaze.cone.zone == :hot)
}
