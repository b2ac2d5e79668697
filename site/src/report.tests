import test_tabs { css }
import ./driving { fire_at_once, is_within, open_example, open_mixed, open_term, window_of }
import ./rules/jobs { jobs }
import ./rules/sample_terms { Layout, bad, good, idle, with_fused_mug }

with test_tabs

test "the report counts only what came out well" {
  tab = open_mixed()
  fire_at_once(tab)
  expect tab.texts(css(".verdict > *"))
    == ["13 points", "2 of 6 came out well. The next star takes 20 points."]
  expect tab.name_of(css(".verdict .stars")) == "0 of 3 stars"
  expect tab.texts(css(".gallery button"))
    == ["Fused", "Fused", "Underdone", "Overfired", "+9", "+4"]
}

// The floor is 60% covered and the shelf 53%, so they hold back 10 and 3 degrees.
test "the cones show the heat of each ninth of the kiln" {
  tab = open_mixed()
  fire_at_once(tab)
  expect tab.texts(css(".packs b"))
    == ["1152°", "1197°", "1152°", "1208°", "1253°", "1208°", "1267°", "1312°", "1267°"]
  flat = List.filled_by(9, i => tab.count(css(".packs li:nth-child({i + 1}) [data-slump=\"100\"]")))
  expect flat == [0, 1, 0, 1, 2, 1, 2, 3, 2]
}

test "a fired pot says what heat it had, and why it came out as it did" {
  tab = open_mixed()
  fire_at_once(tab)
  tab.click("Ines's plum cup: underdone")
  expect tab.texts(css(".facts p")) == [
    "The heat here is 1244°, which is 36° too cool. Crowding holds back 13°.",
    "Underdone. It's still dry and chalky.",
  ]
  expect tab.texts(css(".pyrometer")) == ["1244° warm"]
  tab.click(css(".gallery button:first-child"))
  expect tab.texts(css(".facts .trouble")) == ["Fused to Ines's oxblood mug."]
}

test "enough points earn three stars, but only two if a pot is spoiled" {
  tab = open_example(jobs[0])
  fire_at_once(tab)
  expect tab.texts(css(".verdict h2")) == ["60 points"]
  expect tab.name_of(css(".verdict .stars")) == "3 of 3 stars"

  tab.click("Restack")
  tab.press_in(css("#piece-3"), "left")
  tab.press("left")
  fire_at_once(tab)
  expect tab.texts(css(".verdict > *"))
    == ["54 points", "6 of 7 came out well. The third star needs a firing with nothing spoiled."]
  expect tab.name_of(css(".verdict .stars")) == "2 of 3 stars"
}

// The styles fade the pots, to pick the cones out, while the list has this focus.
test "the keyboard reaches the cones, to see where they stood" {
  tab = open_mixed()
  fire_at_once(tab)
  tab.press_in("How to play", "tab")
  expect tab.is_focused(css(".packs"))
}

test "a week's report gives each cost and what became of each pot, once the kiln is open" {
  tab = open_term([], bad[0])
  tab.click("Fire the kiln")
  expect tab.count(css(".reckoning, .gallery")) == 0
  tab.click("Skip the wait")
  expect tab.texts(css(".verdict h2")) == ["−8 points"] and tab.count(css(".verdict .stars")) == 0
  expect tab.texts(css(".reckoning div, .turns")) == [
    "Pots that come out well +2",
    "Ines's oxblood mug, promised for week 1, isn't home −5",
    "Ines's oxblood mug, promised for week 1, isn't home −5",
    "Total −8",
    "Passed over in week 1: Bo, Ines, Kenji, Tomas and Wren.",
  ]
  expect tab.texts(css(".gallery button")) == [
    "Fused Ines Lost",
    "Fused Ines Lost",
    "Overfired Tomas Lost",
    "Underdone Kenji To the rack",
    "+2 Noor To glaze",
  ]
  expect tab.count(css(".tally")) == 0

  tab.click("Noor's bare rice bowl: sound")
  expect tab.texts(css(".facts p"))[1]
    == "Sound. The bare clay rings when it's tapped. It went back to the rack in cobalt."
}

test "the term's end gives each member's pots, and that outlasts a reload" {
  tab = open_term(good[..3], good[3])
  fire_at_once(tab)
  for _ in 0..2 {
    expect tab.texts(css(".tally > p")) == ["28 pots home, 0 lost and 10 waiting."]
    expect tab.texts(css(".tally tbody tr"))
      == ["Bo 3 0 4", "Ines 5 0 2", "Kenji 4 0 0", "Noor 3 0 4", "Tomas 5 0 0", "Wren 8 0 0"]
    expect tab.texts(css(".gallery b")) == List.filled(9, Text("Home"))
    tab.reload()
  }
}

test "the summary counts lost pots, and says when one has cost the third star" {
  expect open_term(idle).texts(css(".tally > p, .tally tbody tr")) == [
    "2 pots home, 4 lost and 32 waiting.", "Bo 0 0 7", "Ines 1 4 2", "Kenji 1 0 3", "Noor 0 0 7",
    "Tomas 0 0 5", "Wren 0 0 8",
  ]

  tab = open_term(with_fused_mug())
  expect tab.texts(css(".verdict > *")) == [
    "293 points",
    "The term is over. The third star needs a term with no pot lost.",
    "Your best is 293",
  ]
  expect tab.name_of(css(".verdict .stars")) == "2 of 3 stars"
}

test "at 320 wide, all of a finished term's stars and figures are on the screen" {
  weeks: List<Layout> = [[("oxblood mug", 6, 0)], [("plum teapot", 1, 0)], [("plum cup", 7, 0)]]
  tab = open_term(weeks, [("oxblood moon jar", 2, 0)])
  tab.resize(320, 640)
  fire_at_once(tab)
  expect tab.texts(css(".verdict h2, .tally > p"))
    == ["−105 points", "4 pots home, 0 lost and 34 waiting."]
  expect tab.name_of(css(".verdict .stars")) == "0 of 3 stars"
  expect tab.texts(css(".tally tbody tr"))
    == ["Bo 0 0 7", "Ines 2 0 5", "Kenji 2 0 2", "Noor 0 0 7", "Tomas 0 0 5", "Wren 0 0 8"]
  expect not tab.overflows_horizontally(css("html"))
  for box in tab.bounding_boxes(css(".verdict .stars svg, .tally td")) {
    expect is_within(box, window_of(320, 2000))
  }
}
