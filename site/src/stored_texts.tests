// The very texts that are in the browser's storage. They're spelled out here, and not made by the
// game's own types, so that a change to those types can't go unnoticed.
import test_tabs { BrowserTab, css, open_blank_tab, open_tab }
import ./driving { damper_label, drag_in, fire_at_once, jobs_key, kept_key, standing, term_key }

with test_tabs

const keys: List<Text> = [jobs_key, kept_key, term_key]

fn open_with(texts: [Text]) -> BrowserTab {
  tab = open_blank_tab()
  for i, text in texts { tab.store(:local, keys[i], text) }
  tab.visit("/")
  tab
}

fn stored(tab: BrowserTab) -> List<Text> { keys.filter_map(key => tab.stored(:local, key)) }

const todays: List<Text> = [
  `{"job":"term","plans":{"first-firing":[[3,3,0],[4,10,0]]},"dampers":{"first-firing":"closed"},"bests":{"first-firing":{"points":15,"stars":0}}}`,
  `{"plans":{"first-firing":[[3,3,0],[4,10,0]]},"dampers":{"first-firing":"closed"}}`,
  `{"restarts":0,"fired":[[[8,2,0]],[[21,4,0]]],"fired_dampers":[[1,"open"],[2,"closed"]],"plan":[],"damper":"closed"}`,
]

test "a job and two weeks of a term are written as these texts" {
  tab = open_tab("/")
  drag_in(tab, "Ines's plum cup", 4.0, 0.5)
  drag_in(tab, "Tomas's honey mug", 11.5, 0.5)
  tab.click("Damper open")
  fire_at_once(tab)
  tab.click("The term, 0 of 3 stars")
  drag_in(tab, "Ines's oxblood mug", 3.5, 0.5)
  fire_at_once(tab)
  tab.click("On to week 2")
  drag_in(tab, "Tomas's honey jug", 6.0, 0.5)
  tab.click("Damper open")
  fire_at_once(tab)
  tab.click("On to week 3")
  tab.click("Damper open")
  expect stored(tab) == todays
}

test "a browser that has only those texts goes on from there" {
  tab = open_with(todays)
  expect standing(tab)[0] == "Week 3 of 4" and standing(tab)[1].starts_with("−26 points so far.")
  expect damper_label(tab) == "Damper closed"
  tab.click("First firing, 0 of 3 stars")
  expect damper_label(tab) == "Damper closed" and tab.texts(css(".meter b")) == ["15"]
  expect tab.texts(css(".kept small")) == ["15 points"] and tab.is_disabled(css(".kept"))
}

test "what's still empty isn't written for the jobs" {
  tab = open_tab("/")
  tab.click("First firing, 0 of 3 stars")
  expect stored(tab).is_empty()
  tab.click("Bowl night, 0 of 3 stars")
  expect stored(tab) == [`{"job":"bowl-night"}`]
}

test "texts from before kilns had dampers open with each one open, and gain only those that move" {
  tab = open_with([
    `{"job":"first-firing","plans":{"first-firing":[[3,3,0],[4,10,0]]}}`,
    `{"plans":{"first-firing":[[3,3,0],[4,10,0]]}}`,
    `{"restarts":0,"fired":[[[8,2,0]]],"plan":[[21,4,0]]}`,
  ])

  expect damper_label(tab) == "Damper open" and tab.texts(css(".meter b")) == ["6"]
  expect tab.texts(css(".kept small")) == ["6 points"] and tab.is_disabled(css(".kept"))
  fire_at_once(tab)
  tab.click("Bowl night, 0 of 3 stars")
  tab.click("Damper open")
  tab.click("The term, 0 of 3 stars")
  tab.click("Damper open")
  fire_at_once(tab)
  expect tab.texts(css(".verdict h2")) == ["−26 points"]
  expect stored(tab) == [
    `{"job":"term","plans":{"first-firing":[[3,3,0],[4,10,0]],"bowl-night":[]},"dampers":{"bowl-night":"closed"},"bests":{"first-firing":{"points":6,"stars":0}}}`,
    `{"plans":{"first-firing":[[3,3,0],[4,10,0]]}}`,
    `{"restarts":0,"fired":[[[8,2,0]],[[21,4,0]]],"fired_dampers":[[2,"closed"]],"plan":[],"damper":"open"}`,
  ]
}
