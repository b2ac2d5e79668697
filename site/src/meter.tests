import random
import test_tabs { BrowserTab, css }
import ./driving { fire_at_once, mark_at, open_example, open_job, open_mixed, open_term }
import ./rules/jobs { jobs }
import ./rules/plan { plan_of }
import ./rules/sample_terms { bad, good, idle, with_extra_cup, with_fused_mug }
import ./rules/samples { drop_at_random }

with test_tabs

// Its words, and then the goals that are lit.
fn reading(tab: BrowserTab) -> List<Text> { tab.texts(css(".meter p, .goal.is-reached")) }

test "the meter leaves out the pots that are doomed, and says how many they are" {
  tab = open_mixed()
  expect reading(tab) == ["13 points if fired", "4 spoiled"]

  // The bar's full length is 60 points.
  expect tab.attribute(css(".meter .fill"), "style") == "width: 21%;"
}

test "with the heat hidden, the meter counts all that's loaded, and promises no star" {
  tab = open_mixed()
  tab.click("Show the heat")
  expect reading(tab) == ["46 points loaded"]

  // The bar's full length is 60 points.
  expect tab.attribute(css(".meter .fill"), "style") == "width: 76%;"
  expect tab.attribute(css(".goal", text: "★★★ 54"), "style") == "left: 90%;"
}

test "a spoiled pot keeps the third star unlit, even at its goal" {
  tab = open_example(jobs[0])
  tab.press_in(css("#piece-3"), "left")
  tab.press("left")
  expect reading(tab) == ["54 points if fired", "1 spoiled", "★ 20", "★★ 40"]
  tab.click("Back to the rack")
  expect reading(tab) == ["54 points if fired", "★ 20", "★★ 40", "★★★ 54"]
  tab.press("h")
  expect reading(tab) == ["54 points loaded"]
}

test "a pot that's still in the hand wouldn't be fired, so the meter doesn't count it" {
  tab = open_job("first-firing")
  tab.press_in("Bo's bare planter", "enter")
  expect reading(tab) == ["0 points if fired"]
  tab.press("enter")
  expect reading(tab) == ["4 points if fired"]
}

table mark_for(outcome: Str) -> Str {
  "glossy" or "sound" => "tick"
  "underdone"         => "snowflake"
  "overfired"         => "flame"
  "fused"             => "cross"
  else                => "no such outcome"
}

test "in every job, the meter and the marks foretell what the opened kiln shows" {
  set_time_limit(120s)
  number = each(0..8)
  job = jobs[number]

  // It's the job's example, with a few pieces dropped in at random or moved.
  var rng = random.new(u64(number)), stack = job.example_stack()
  drop_at_random(edit stack, job.work, 8, edit rng)

  tab = open_job(job.name, plan_of(stack).placements)
  if each(false, true) { tab.click("Damper open") }
  (words, stars) = (tab.texts(css(".meter p")), tab.count(css(".goal.is-reached")))
  marks = stack.pots().map(pot => mark_at(tab, pot.middle().column, pot.middle().row))

  fire_at_once(tab)
  spoiled = tab.count(css(".gallery .is-spoiled"))
  expect words[0] == "{tab.texts(css(".verdict h2"))[0]} if fired"
  expect words[1..] == if spoiled == 0 { List<Text>() } else { ["{spoiled} spoiled"] }
  expect tab.name_of(css(".verdict .stars")) == "{stars} of 3 stars"
  for i, pot in stack.pots() {
    place = "translate({5 * (pot.left + pot.right())} {-10 * pot.bottom})"
    outcome = tab.attribute(css(".fired[transform=\"{place}\"] .pot"), "data-outcome")
    expect marks[i] == mark_for(outcome else "")
  }
}

test "in a term, the meter gives the total after costs, or just the load with the heat hidden" {
  tab = open_term([], bad[0])
  expect reading(tab) == ["−8 total if fired", "4 spoiled"]
  expect tab.attribute(css(".meter .fill"), "style") == "width: 0%;"
  expect tab.texts(css(".costs")) == ["See the costs −10 points if fired"]
  tab.click("Show the heat")
  expect tab.texts(css(".meter")) == ["41 points loaded"] and tab.count(css(".costs")) == 0
}

test "the meter lights a term's stars only in week 4, and the third only with no pot lost" {
  expect reading(open_term(good[..2], good[2])) == ["209 total if fired"]
  expect reading(open_term(good[..3], good[3]))
    == ["302 total if fired", "★ 150", "★★ 220", "★★★ 270"]
  expect reading(open_term(good[..3], with_fused_mug()[3]))
    == ["293 total if fired", "1 spoiled", "★ 150", "★★ 220"]
  expect reading(open_term(good[..3], with_extra_cup()[3]))
    == ["275 total if fired", "3 spoiled", "★ 150", "★★ 220", "★★★ 270"]
}

test "each cost of firing now can be read, with its cause" {
  tab = open_term(bad[..1], bad[1])
  tab.click(css(".costs"))
  expect tab.texts(css(".reckoning div, .turns")) == [
    "Before week 2 −8",
    "Pots that come out well +12",
    "Tomas's honey jug, promised for week 2, isn't home −5",
    "Bo is passed over two weeks running −10",
    "Ines is passed over two weeks running −10",
    "Tomas is passed over two weeks running −10",
    "Wren is passed over two weeks running −10",
    "Total −41",
    "Passed over in week 2: Bo, Ines, Noor, Tomas and Wren.",
  ]
}

test "the costs follow the kiln, and a piece in the hand doesn't count" {
  tab = open_term([], idle[0])
  tab.press_in("Ines's oxblood mug", "enter")
  expect reading(tab) == ["4 total if fired"]
  expect tab.texts(css(".costs small")) == ["−5 points if fired"]
  expect open_term([], good[0]).texts(css(".costs small")) == ["none if fired"]
}
