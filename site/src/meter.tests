import random
import test_tabs { BrowserTab, css }
import ./driving { fire_at_once, mark_at, open_job, open_mixed }
import ./rules/aiming { landing }
import ./rules/job { plan_of }
import ./rules/jobs { jobs }
import ./rules/moves { put }

with test_tabs

// Its words, and then the goals that are lit.
fn reading(tab: BrowserTab) -> List<Text> { tab.texts(css(".meter p, .goal.is-reached")) }

test "the meter leaves out the pots that are doomed, and says how many they are" {
  tab = open_mixed()
  expect reading(tab) == ["13 points if fired", "4 spoiled"]

  // The bar's full length is 60 points.
  expect tab.attribute(css(".meter .fill"), "style") == "width: 21%;"
}

test "with the heat hidden, the meter counts all that's loaded, and promises no star" {
  tab = open_mixed()
  tab.click("Show the heat")
  expect reading(tab) == ["46 points loaded"]

  // The bar's full length is 60 points.
  expect tab.attribute(css(".meter .fill"), "style") == "width: 76%;"
  expect tab.attribute(css(".goal", text: "★★★ 54"), "style") == "left: 90%;"
}

test "a spoiled pot keeps the third star unlit, even at its goal" {
  tab = open_job("first-firing", jobs[0].example)
  tab.press_in(css("#piece-3"), "left")
  tab.press("left")
  expect reading(tab) == ["54 points if fired", "1 spoiled", "★ 20", "★★ 40"]
  tab.click("Back to the rack")
  expect reading(tab) == ["54 points if fired", "★ 20", "★★ 40", "★★★ 54"]
  tab.press("h")
  expect reading(tab) == ["54 points loaded"]
}

test "a pot that's still in the hand wouldn't be fired, so the meter doesn't count it" {
  tab = open_job("first-firing")
  tab.press_in("Bo's bare planter", "enter")
  expect reading(tab) == ["0 points if fired"]
  tab.press("enter")
  expect reading(tab) == ["4 points if fired"]
}

table mark_for(outcome: Str) -> Str {
  "glossy" or "sound" => "tick"
  "underdone"         => "snowflake"
  "overfired"         => "flame"
  "fused"             => "cross"
  else                => "no such outcome"
}

test "in every job, the meter and the marks foretell what the opened kiln shows" {
  set_time_limit(120s)
  number = each(0..8)
  (job, stock) = (jobs[number], jobs[number].stock())

  // It's the job's example, with a few pieces dropped in at random or moved.
  var rng = random.new(u64(number)), stack = job.stack_or_empty(job.example)
  for _ in 0..8 {
    piece = stock[rng.below(stock.size)]
    place = landing(stack, piece, rng.below(job.kiln.width), rng.below(job.kiln.height))
    stack = put(stack, place) catch _ { continue }
  }

  tab = open_job(job.name, plan_of(stack))
  (words, stars) = (tab.texts(css(".meter p")), tab.count(css(".goal.is-reached")))
  marks = stack.pots().map(pot => mark_at(tab, pot.middle().column, pot.middle().row))

  fire_at_once(tab)
  spoiled = tab.count(css(".gallery .is-spoiled"))
  expect words[0] == "{tab.texts(css(".verdict h2"))[0]} if fired"
  expect words[1..] == if spoiled == 0 { List<Text>() } else { ["{spoiled} spoiled"] }
  expect tab.name_of(css(".verdict .stars")) == "{stars} of 3 stars"
  for i, pot in stack.pots() {
    place = "translate({5 * (pot.left + pot.right())} {-10 * pot.bottom})"
    outcome = tab.attribute(css(".fired[transform=\"{place}\"] .pot"), "data-outcome")
    expect marks[i] == mark_for(outcome else "")
  }
}
