import test_tabs { css, wait }
import ./driving { fire_at_once, loaded, open_example, open_job, open_mixed, three_pots }
import ./rules/jobs { jobs }

with test_tabs

test "an empty kiln can't be fired, and nor can one with only a shelf" {
  expect open_job("first-firing").is_disabled("Fire the kiln")
  expect open_job("first-firing", [(0, 0, 4)]).is_disabled("Fire the kiln")
}

test "the cones fall as the kiln heats, and the pots change only once it's opened" {
  tab = open_mixed()
  tab.set_frame_rate(5)
  tab.click("Fire the kiln")
  expect tab.count(css(`.niche [data-slump="0"]`)) == 27
  wait(3s)
  expect tab.count(css(`.niche [data-slump="100"]`)) > 0
  expect tab.count(css("#kiln [data-outcome]")) == 0
  wait(2s)
  expect tab.count(css("#kiln [data-glaze=oxblood][data-outcome=fused]")) == 2
  expect tab.count(css("#kiln [data-glaze=honey][data-outcome=overfired]")) == 1
  expect tab.count(css("#kiln [data-glaze=turquoise][data-outcome=glossy]")) == 1
  expect tab.count(css("#kiln [data-glaze=plum][data-outcome=underdone]")) == 1
  expect tab.count(css("#kiln [data-glaze=none][data-outcome=sound]")) == 1
  expect tab.count(css(`.weld[transform="translate(50 -15)"]`)) == 2
    and tab.count(css(".weld")) == 2
  expect tab.texts(css(".tag")) == ["fused", "fused", "overfired", "underdone"]
}

// The packs are in columns 2, 7 and 12 of rows 9, 5 and 1, and report.tests has their heats.
test "each pack in the kiln is drawn on the square whose heat it shows" {
  tab = open_mixed()
  fire_at_once(tab)
  var flat = List<Int>()
  for y in [-95, -55, -15] {
    for x in [25, 75, 125] {
      niche = ".niche[transform^=\"translate({x} {y})\"]"
      expect tab.count(css(niche)) == 1
      flat.push(tab.count(css("{niche} [data-slump=\"100\"]")))
    }
  }

  expect flat == [0, 1, 0, 1, 2, 1, 2, 3, 2]
}

test "keys can't change a kiln that's firing, and restacking finds it as it was" {
  tab = open_mixed()
  tab.press_in(css("#piece-8"), "right")
  before = loaded(tab)
  tab.click("Fire the kiln")
  tab.press("ctrl+z")
  tab.press("delete")
  tab.click("Skip the wait")
  tab.click("Restack")
  expect loaded(tab) == before
}

test "a pot that's still in the hand isn't fired" {
  tab = open_job("first-firing", [(1, 6, 0)])
  tab.press_in("Ines's plum cup", "enter")
  tab.click("Fire the kiln")
  expect tab.count(css(".fired")) == 1
}

test "a firing's stars aren't lost by going on to another job while it heats" {
  tab = open_example(jobs[0])
  tab.click("Fire the kiln")
  tab.click("Bowl night, 0 of 3 stars")
  expect tab.name_of(css("nav button:first-child")) == "First firing, 3 of 3 stars"
}

test "a firing's stars show only once the kiln is open, and those from before stay meanwhile" {
  tab = open_example(jobs[0])
  tab.press_in(css("#piece-0"), "delete")
  fire_at_once(tab)
  tab.click("Restack")
  tab.click("Undo")
  tab.click("Fire the kiln")
  expect tab.name_of(css("nav button:first-child")) == "First firing, 1 of 3 stars"
  expect tab.count(css("nav .is-earned")) == 1
  tab.click("Skip the wait")
  expect tab.name_of(css("nav button:first-child")) == "First firing, 3 of 3 stars"
  expect tab.count(css("nav .is-earned")) == 3
}

test "with reduced motion, the kiln opens at once, and the job has its star" {
  tab = open_job("first-firing", three_pots)
  is_reduced = each(true, false)
  tab.set_reduced_motion(is_reduced)
  tab.click("Fire the kiln")
  expect tab.is_visible("Skip the wait") == not is_reduced
  expect tab.texts(css(".verdict h2")) == [if is_reduced { "27 points" } else { "Firing…" }]
  expect tab.is_visible("First firing, 1 of 3 stars") == is_reduced
}

test "a star leads on to the next job, unless it was the last" {
  tab = open_example(jobs[0])
  fire_at_once(tab)
  tab.click("Next firing")
  expect tab.texts(css("h2")) == ["Bowl night"]

  last = open_example(jobs[7])
  fire_at_once(last)
  expect last.texts(css(".verdict h2")) == ["119 points"] and not last.is_visible("Next firing")
}

test "the technician's stack earns the player nothing, and leaves theirs alone" {
  tab = open_mixed()
  before = loaded(tab)
  fire_at_once(tab)
  tab.click("See how the technician would stack it")
  tab.click("Skip the wait")
  expect tab.texts(css(".verdict h2")) == ["60 points"]
  tab.click("Back to my stack")
  expect loaded(tab) == before
  expect tab.is_visible("First firing, 0 of 3 stars") and tab.is_visible("Your best is 13")
}

test "leaving in the middle of a firing gives no stars to the other job" {
  tab = open_example(jobs[0])
  tab.click("Fire the kiln")
  tab.click("Bowl night, 0 of 3 stars")
  wait(5s)
  expect tab.is_visible("Bowl night, 0 of 3 stars") and tab.is_visible("The kiln is empty")
}
