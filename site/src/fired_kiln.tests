import test_tabs { BrowserTab, css }
import ./driving { fire_at_once, mixed, open_job, open_term }
import ./rules/jobs { jobs }
import ./rules/sample_terms { bad, good }

with test_tabs

test "once Open house is fired, all nine packs show in front of the pots" {
  tab = open_job("open-house", jobs[2].example)
  tab.resize(1280, 800)
  fire_at_once(tab)
  expect tab.count(css(".load ~ .niche")) == 9
  expect tab.bounding_boxes(css(".niche"))
    .all(niche => niche.width >= 60.0 and niche.height >= 25.0)
  expect tab.count(css(".load ~ .result [data-outcome=glossy]")) == 12
}

// In Bowl night, a pack is level with the top of a nested bowl.
test "each pot has its result on show, and none of those covers a pack" {
  set_time_limit(120s)
  tab = match each(0..5) {
    0 => open_job("open-house", jobs[2].example)
    1 => open_job("first-firing", mixed)
    2 => open_job("bowl-night", jobs[1].example)
    3 => open_term([], bad[0])
    else => open_term([], good[0])
  }

  fire_at_once(tab)
  (results, niches) = (tab.bounding_boxes(css(".result")), tab.bounding_boxes(css(".niche")))
  expect results.size == tab.count(css(".fired")) and niches.size == 9
  expect not results.any(shown => niches.any(niche => niche.overlaps(shown)))
}

// A word is much wider than it's high, and a badge is round.
fn words_shown(tab: BrowserTab) -> Int {
  tab.bounding_boxes(css(".result")).count(box => box.width > 2.0 * box.height)
}

test "on a phone, a spoiled pot has its badge in place of a word that would be too small" {
  tab = open_job("first-firing", mixed)
  fire_at_once(tab)
  expect words_shown(tab) == 4
  tab.resize(390, 800)
  expect words_shown(tab) == 0
  expect tab.bounding_boxes(css(".result")).count(box => box.height >= 14.0) == 6
}
