import ../rules/jobs { jobs }
import ../rules/plan { plan_of }
import ../rules/samples { JobNumber, crammed, stack_of }

// A mark's symbol fills the middle two thirds of its disc, and a word all of its label.
fn hides(over: Extent, under: Extent) -> Bool {
  if over.across > over.upward or under.across > under.upward { return depth(over, under) > 100 }
  (across, upward) = (100 * (over.x - under.x), 100 * (over.y - under.y))
  across.pow(2) + upward.pow(2) < (over.across + under.across * 2 / 3).pow(2)
}

fn check_readable(stack: Stack, lettering: Lettering) {
  shown = results_of(stack, lettering).map(((fired, place)) => extent_of(fired, place, lettering))
  for result in shown {
    expect shown.count(other => hides(other, result)) == 1
    for pack in packs(stack) {
      whole = pack_extent(pack.square, lettering)
      middle = Extent { ..whole, across: whole.across * 2 / 5, upward: whole.upward * 2 / 5 }
      expect depth(result, middle) == 0
    }
  }
}

test "no result hides another, or more than the edge of a pack" (number: JobNumber, seed: u32) {
  set_time_limit(120s)
  stack = crammed(jobs[number].work, seed)
  for lettering in Lettering.all { check_readable(stack, lettering) }
}

test "the order of loading moves no result" (number: JobNumber, seed: u32, lettering: Lettering) {
  set_time_limit(120s)
  stack = crammed(jobs[number].work, seed)
  reloaded = stack_of(jobs[number].work, plan_of(stack).placements.reversed())
  expect results_of(reloaded, lettering).reversed() == results_of(stack, lettering)
}
