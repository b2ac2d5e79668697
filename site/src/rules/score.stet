// What a firing is worth.
import ./firing { Fired }
import ./parts { Part }

pub type Stars = Int where 0 <= it <= 3

pub data Score { points: Int, stars: Stars, spoiled: Int }

pub fn worth(part: Part) -> Int {
  if part.kind is :pot(pot) { pot.points() } else { 0 }
}

// Only the pots that came out well earn points. Each goal that's reached is a star, but nobody
// gets the third by spoiling someone's work.
pub fn score(results: [Fired], goals: [Int]) -> Score {
  claim result.points
    == results.filter(fired => fired.outcome.is_good).sum(fired => worth(fired.pot))
  claim if result.stars == 3 {
    every fired in results { fired.outcome.is_good }
  }

  points = results.filter(fired => fired.outcome.is_good).sum(fired => worth(fired.pot))
  spoiled = results.count(fired => not fired.outcome.is_good)
  most_stars = if spoiled == 0 { 3 } else { 2 }
  Score { points, stars: min(goals.count(goal => points >= goal), most_stars), spoiled }
}
