// The sizes of the drawings that have to keep clear of each other in the opened kiln, in points.
// They're drawn from these, and result_places.stet makes room for them from these.

// A shape about its own middle. Half of its stroke lies outside it.
pub data Outline { width: F64, height: F64, stroke: F64 }

// The label that has a spoiled pot's word.
pub const tag = Outline { width: 23.0, height: 5.6, stroke: 0.4 }

// The discs that have a tick, and any other mark.
pub const good_badge = Outline { width: 6.8, height: 6.8, stroke: 0.9 }
pub const spoiled_badge = Outline { width: 8.4, height: 8.4, stroke: 1.3 }

// The recess that a pack of cones stands in. Both are shrunk to `niche_scale` in the kiln.
pub const recess = Outline { width: 30.0, height: 13.0, stroke: 0.6 }
pub const niche_scale = 0.8

// As the opened kiln shrinks, its marks and packs are enlarged to these percents, and then words
// give way to marks. Nothing else sizes them, so they don't follow the styles' --enlarge.
pub table Lettering | mark_percent: Int | pack_percent: Int | has_words: Bool {
  roomy             | 100               | 100               | true
  snug              | 115               | 115               | true
  tight             | 145               | 115               | false
}

pub fn scale_of(percent: Int) -> F64 { F64(percent) / 100.0 }

// How far a drawing reaches from its middle, in hundredths of a point.
pub data Reach { across: Int, upward: Int }

pub const tag_reach = reach_of(tag, 1.0)
pub const good_badge_reach = reach_of(good_badge, 1.0)
pub const spoiled_badge_reach = reach_of(spoiled_badge, 1.0)
pub const niche_reach = reach_of(recess, niche_scale)

fn reach_of(outline: Outline, scale: F64) -> Reach {
  Reach {
    across: in_hundredths(scale * (outline.width + outline.stroke) / 2.0),
    upward: in_hundredths(scale * (outline.height + outline.stroke) / 2.0),
  }
}

fn in_hundredths(points: F64) -> Int {
  (100.0 * points).round().to_int() else panic("a drawing has a finite size")
}

pub fn Reach.enlarged(self, percent: Int) -> Reach {
  Reach { across: @across * percent / 100, upward: @upward * percent / 100 }
}

test "a drawing reaches to the outside of its stroke" {
  reaches = [tag_reach, good_badge_reach, spoiled_badge_reach, niche_reach]
  expect reaches.map(reach => (reach.across, reach.upward))
    == [(1170, 300), (385, 385), (485, 485), (1224, 544)]
}
