import test_tabs { css }
import ./driving { fire_at_once, open_job, open_mixed }
import ./rules/jobs { jobs }

with test_tabs

test "the report counts only what came out well" {
  tab = open_mixed()
  fire_at_once(tab)
  expect tab.texts(css(".verdict > *"))
    == ["13 points", "2 of 6 came out well. The next star takes 20 points."]
  expect tab.name_of(css(".verdict .stars")) == "0 of 3 stars"
  expect tab.texts(css(".gallery button"))
    == ["Fused", "Fused", "Underdone", "Overfired", "+9", "+4"]
}

// The floor is 60% covered and the shelf 53%, so they hold back 10 and 3 degrees.
test "the cones show the heat of each ninth of the kiln" {
  tab = open_mixed()
  fire_at_once(tab)
  expect tab.texts(css(".packs b"))
    == ["1152°", "1197°", "1152°", "1208°", "1253°", "1208°", "1267°", "1312°", "1267°"]
  flat = List.filled_by(9, i => tab.count(css(".packs li:nth-child({i + 1}) [data-slump=\"100\"]")))
  expect flat == [0, 1, 0, 1, 2, 1, 2, 3, 2]
}

test "a fired pot says what heat it had, and why it came out as it did" {
  tab = open_mixed()
  fire_at_once(tab)
  tab.click("Ines's plum cup: underdone")
  expect tab.texts(css(".facts p")) == [
    "The heat here is 1244°, which is 36° too cool. Crowding holds back 13°.",
    "Underdone. It's still dry and chalky.",
  ]
  expect tab.texts(css(".pyrometer")) == ["1244° warm"]
  tab.click(css(".gallery button:first-child"))
  expect tab.texts(css(".facts .trouble")) == ["Fused to Ines's oxblood mug."]
}

test "enough points earn three stars, but only two if a pot is spoiled" {
  tab = open_job("first-firing", jobs[0].example)
  fire_at_once(tab)
  expect tab.texts(css(".verdict h2")) == ["60 points"]
  expect tab.name_of(css(".verdict .stars")) == "3 of 3 stars"

  tab.click("Restack")
  tab.press_in(css("#piece-3"), "left")
  tab.press("left")
  fire_at_once(tab)
  expect tab.texts(css(".verdict > *"))
    == ["54 points", "6 of 7 came out well. The third star needs a firing with nothing spoiled."]
  expect tab.name_of(css(".verdict .stars")) == "2 of 3 stars"
}

// The styles fade the pots and show the cones behind them while the list has this focus.
test "the keyboard reaches the cones, to see where they stood" {
  tab = open_mixed()
  fire_at_once(tab)
  tab.press_in("How to play", "tab")
  expect tab.is_focused(css(".packs"))
}
