// What a firing is worth.
import ./firing { Fired, Outcome }
import ./parts { Part }

pub type Stars = Int where 0 <= it <= 3

pub data Score { points: Int, stars: Stars, spoiled: Int }

// The most points and the most stars that a job or a term has earned, perhaps at different times.
pub data Best { points: Int = 0, stars: Stars = 0 }

pub fn worth(part: Part) -> Int {
  claim result == match part.kind {
    :pot(pot) => if part.is_glazed() { 3 * pot.shape.points } else { pot.shape.points }
    else => 0
  }

  claim (result > 0) == part.is_pot()

  if part.kind is :pot(pot) { pot.points() } else { 0 }
}

// Only the pots that came out well earn points. Each goal that's reached is a star, but nobody
// gets the third by spoiling someone's work.
pub fn score(results: [Fired], goals: [Int]) -> Score {
  claim result.points
    == results.filter(fired => fired.outcome.is_good).sum(fired => worth(fired.pot))
  claim if result.stars == 3 {
    every fired in results { fired.outcome.is_good }
  }

  claim result.spoiled == results.count(fired => fired.outcome is not :glossy | :sound)

  // A star is never withheld for any other reason.
  spec reached = goals.count(goal => goal <= result.points)
  claim result.stars == if reached < 3 { reached } else if result.spoiled == 0 { 3 } else { 2 }

  points = results.filter(fired => fired.outcome.is_good).sum(fired => worth(fired.pot))
  spoiled = results.count(fired => not fired.outcome.is_good)
  most_stars = if spoiled == 0 { 3 } else { 2 }
  Score { points, stars: min(goals.count(goal => points >= goal), most_stars), spoiled }
}

pub proof fn only_glossy_and_sound_are_good(outcome: Outcome) {
  claim outcome.is_good == (outcome is :glossy | :sound)
}
