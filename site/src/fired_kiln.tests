import test_tabs { BoundingBox, BrowserTab, css, wait }
import ./art/scale { at_base }
import ./driving { click_at, fire_at_once, mixed, open_example, open_job, open_term, three_pots }
import ./rules/firing { Outcome, fire }
import ./rules/job { Job }
import ./rules/jobs { jobs }
import ./rules/parts { Square }
import ./rules/plan { Placement, plan_of }
import ./rules/sample_terms { bad, good }
import ./rules/samples { crammed, stack_of }

with test_tabs

test "once Open house is fired, all nine packs show in front of the pots" {
  tab = open_example(jobs[2])
  tab.resize(1280, 800)
  fire_at_once(tab)
  expect tab.count(css(".load ~ .niche")) == 9
  expect tab.bounding_boxes(css(".niche"))
    .all(niche => niche.width >= 60.0 and niche.height >= 25.0)
  expect tab.count(css(".load ~ .result [data-outcome=glossy]")) == 12
}

// In Bowl night, a pack is level with the top of a nested bowl. In the good week, one hides nearly
// all that shows of a rice bowl.
test "each pot has its result on show, and none covers a pack if its pot has room" {
  set_time_limit(120s)
  number = each(0..5)
  tab = match number {
    0 => open_example(jobs[2])
    1 => open_job("first-firing", mixed)
    2 => open_example(jobs[1])
    3 => open_term([], bad[0])
    else => open_term([], good[0])
  }

  fire_at_once(tab)
  (results, niches) = (tab.bounding_boxes(css(".result")), tab.bounding_boxes(css(".niche")))
  expect results.size == tab.count(css(".fired")) and niches.size == 9
  expect results.count(shown => niches.any(niche => niche.overlaps(shown)))
    == if number == 4 { 1 } else { 0 }
}

// A word is much wider than it's high, and a badge is round.
fn words_shown(tab: BrowserTab) -> Int {
  tab.bounding_boxes(css(".result")).count(box => box.width > 2.0 * box.height)
}

test "on a phone, a spoiled pot has its badge in place of a word that would be too small" {
  tab = open_job("first-firing", mixed)
  fire_at_once(tab)
  expect words_shown(tab) == 4
  tab.resize(390, 800)
  expect words_shown(tab) == 0
  expect tab.bounding_boxes(css(".result")).count(box => box.height >= 14.0) == 6
}

// Each result in the order of loading, as its word or else as the outcome that its mark stands for.
fn results_shown(tab: BrowserTab) -> List<Text> {
  wait(100ms)
  List.filled_by(tab.count(css(".result")), i => {
    result = ":nth-child({i + 1} of .result)"
    if tab.count(css("{result} .tag")) > 0 { return tab.texts(css("{result} .tag"))[0] }
    "{tab.attribute(css("{result} .heat-badge"), "data-outcome") else "no"} mark"
  })
}

test "spoiled pots wear words on a laptop and a tablet, and marks in a low window" {
  tab = open_job("first-firing", [(1, 0, 0), (4, 6, 0), (8, 11, 0)])
  fire_at_once(tab)
  expect tab.texts(css(".verdict h2")) == ["4 points"]
  for (width, height) in [(1280, 800), (1024, 768)] {
    tab.resize(width, height)
    expect results_shown(tab) == ["fused", "overfired", "sound mark"]
  }

  for (width, height) in [(932, 430), (740, 330)] {
    tab.resize(width, height)
    expect results_shown(tab) == ["fused mark", "overfired mark", "sound mark"]
  }
}

test "only a left click on a pot in the opened kiln picks it" {
  tab = open_job("first-firing", three_pots)
  tab.click("Fire the kiln")
  click_at(tab, 9.5, 6.5)
  tab.click("Skip the wait")
  expect tab.texts(css(".facts h3")) == ["The kiln is open"]
  expect tab.count(css(".is-inspected")) == 0

  click_at(tab, 9.5, 6.5)
  expect tab.texts(css(".pyrometer")) == ["1234° warm"]

  // These are the shelf, a post and an empty square.
  for (across, up) in [(5.5, 4.5), (0.5, 1.5), (12.5, 8.5)] { click_at(tab, across, up) }
  tab.right_click(css(".fired:has([data-glaze=oxblood])"))
  expect tab.texts(css(".pyrometer")) == ["1234° warm"]
  expect tab.count(css(".is-inspected [data-glaze=honey]")) == 1
}

fn middle_of(box: BoundingBox) -> (F64, F64) { (box.x + box.width / 2.0, box.y + box.height / 2.0) }

// For each pot in the order of loading, the results whose middles are where that pot shows.
fn worn(tab: BrowserTab, job: Job, placements: [Placement]) -> List<Text> {
  wait(100ms)
  (stack, chamber) = (stack_of(job.work, placements), tab.bounding_box(css("#chamber")))
  side = chamber.width / F64(job.work.kiln.width)
  var found = Map<Int, List<Text>>()
  for outcome in Outcome.all {
    results = css(".result:has([data-outcome={outcome.name}])")
    if tab.count(results) == 0 { continue }
    for box in tab.bounding_boxes(results) {
      (x, y) = middle_of(box)
      square = Square {
        column: ((x - chamber.x) / side).floor().to_int_clamped(-99, 99),
        row: ((chamber.y + chamber.height - y) / side).floor().to_int_clamped(-99, 99),
      }

      if stack.part_at(square) is some(part) { found.get_or_insert(part.id, []).push(outcome.name) }
    }
  }

  stack.pots().map(pot => found.get(pot.id)?.join(" and ") else "nothing")
}

fn open_fired(job: Job, placements: List<Placement>) -> BrowserTab {
  tab = open_job(job.name, placements)
  fire_at_once(tab)
  tab
}

test "a sound mug beside a fused nest wears just its tick, whether it's loaded first or last" {
  mug: List<Placement> = [(26, 10, 7)]
  others: List<Placement> = [(0, 0, 6), (21, 7, 7), (22, 7, 8), (9, 2, 7)]
  (placements, results) =
    each((mug + others, "sound, fused, fused, fused"), (others + mug, "fused, fused, fused, sound"))

  tab = open_fired(jobs[6], placements)
  expect tab.texts(css(".verdict h2")) == ["3 points"]
  for (width, height) in [(1280, 800), (390, 800)] {
    tab.resize(width, height)
    expect worn(tab, jobs[6], placements).join(", ") == results
  }
}

test "a fused vase beside a sound nest wears no tick, and each bowl has its own" {
  placements: List<Placement> = [(19, 7, 0), (20, 7, 1), (21, 7, 2), (17, 10, 0), (6, 13, 0)]
  tab = open_fired(jobs[3], placements)
  expect tab.texts(css(".verdict h2")) == ["6 points"]
  expect worn(tab, jobs[3], placements) == ["sound", "sound", "sound", "fused", "fused"]
}

fn core_of(box: BoundingBox) -> BoundingBox {
  (x, y) = middle_of(box)
  (width, height) = (0.6 * box.width, 0.6 * box.height)
  BoundingBox { x: x - width / 2.0, y: y - height / 2.0, width, height }
}

test "in a crammed kiln of any size, each result is on its own pot's clay, and can be read" {
  set_time_limit(120s)
  (number, seed) = each((1, 1), (1, 2), (3, 1), (4, 1), (5, 1), (6, 1), (7, 1))
  (job, stack) = (jobs[number], crammed(jobs[number].work, seed))
  tab = open_fired(job, plan_of(stack).placements)
  for (width, height) in [(1280, 800), (1024, 768), (390, 800), (740, 330)] {
    tab.resize(width, height)
    expect worn(tab, job, plan_of(stack).placements)
      == fire(stack).map(fired => Text(fired.outcome.name))
    (results, niches) = (tab.bounding_boxes(css(".result")), tab.bounding_boxes(css(".niche")))
    for i, result in results {
      expect result.height >= 6.0
      expect results.count(other => other.overlaps(core_of(result))) == 1
      expect not niches.any(niche => core_of(result).overlaps(core_of(niche)))

      // Pointing fails unless it's this pot that's drawn there.
      pot = css(".fired[transform=\"{at_base(stack.pots()[i])}\"]")
      (box, (x, y)) = (tab.bounding_box(pot), middle_of(result))
      tab.point_at(pot, x - box.x, y - box.y)
    }
  }
}
