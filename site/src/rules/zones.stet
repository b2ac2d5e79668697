// The bands of heat that a kiln is divided into. All heat is in whole degrees Celsius.

pub table Zone | label: Str {
  cold         | "Cold"
  cool         | "Cool"
  warm         | "Warm"
  hot          | "Hot"
}

// A test cone slumps flat at its own heat, which is also where a zone begins.
pub table Cone | number: Int | heat: Int | zone: Zone {
  four         | 4           | 1160      | :cool
  six          | 6           | 1220      | :warm
  ten          | 10          | 1280      | :hot
}

pub const zone_span = 60

pub table zone_of(heat: Int) -> Zone {
  1280.. => :hot
  1220.. => :warm
  1160.. => :cool
  else   => :cold
}

pub proof fn zones_begin_at_their_cones(cone: Cone, heat: Int) {
  claim if cone.heat <= heat < cone.heat + zone_span { zone_of(heat) == cone.zone }
  claim if heat < cone.heat { zone_of(heat) != cone.zone }
}

expect [1159, 1160, 1219, 1220].map(zone_of) == [Zone.cold, :cool, :cool, :warm]
expect [1279, 1280].map(zone_of) == [Zone.warm, :hot]
