// The work that the studio's members leave to be fired. Sizes are in whole units.
import ./zones { Cone }

pub type Length = Int where 1 <= it <= 99

pub table Shape | label: Str   | width: Length | height: Length | is_bowl: Bool {
  cup           | "cup"        | 2             | 2              | false
  mug           | "mug"        | 3             | 3              | false
  bud_vase      | "bud vase"   | 2             | 4              | false
  planter       | "planter"    | 4             | 3              | false
  teapot        | "teapot"     | 5             | 3              | false
  jug           | "jug"        | 4             | 5              | false
  moon_jar      | "moon jar"   | 5             | 5              | false
  tall_vase     | "tall vase"  | 3             | 7              | false
  rice_bowl     | "rice bowl"  | 3             | 2              | true
  soup_bowl     | "soup bowl"  | 5             | 2              | true
  salad_bowl    | "salad bowl" | 7             | 2              | true
}

// A glaze melts properly in the zone that begins at its cone.
pub table Glaze | cone: Cone {
  turquoise     | :four
  cobalt        | :four
  honey         | :six
  celadon       | :six
  oxblood       | :ten
  plum          | :ten
}

// A pot with no glaze is bare.
pub data Pot { maker: Text, shape: Shape, glaze: Glaze? = none }

// Such as "cobalt mug".
pub fn Pot.name(self) -> Text { "{@glaze?.name else "bare"} {@shape.label}" }

// Such as "Ines's cobalt mug".
pub fn Pot.full_name(self) -> Text { "{@maker}'s {@name()}" }

expect Pot { maker: "Ines", shape: :mug, glaze: :cobalt }.full_name() == "Ines's cobalt mug"
expect Pot { maker: "Bo", shape: :rice_bowl }.name() == "bare rice bowl"
