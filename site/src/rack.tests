import test_tabs { css }
import ./driving { open_job, open_term }
import ./rules/jobs { jobs }
import ./rules/sample_terms { bad, good, idle }

with test_tabs

test "the rack sorts the work by the heat that it needs, and shows what's left" {
  tab = open_job("first-firing", [(1, 2, 0), (8, 9, 0)])
  expect tab.texts(css(".plank")) == [
    "Shelves posts included 15 wide", "Hot 1280–1339° 9 pts 6 pts", "Warm 1220–1279° 9 pts 9 pts",
    "Cool 1160–1219° 9 pts", "Bare 1130° or more 4 pts",
  ]
  expect tab.count(css(".plank[data-zone=cool] [data-glaze=turquoise]")) == 2
  expect tab.count(css(".stocked")) == 10 and tab.count(css(".is-gone")) == 2
  expect tab.count(css(".is-gone [data-glaze=oxblood]")) == 1
}

test "a pot that can't go anywhere says so" {
  tab = open_job("first-firing", [(0, 0, 3), (8, 0, 4), (9, 4, 4), (1, 9, 4), (2, 12, 4)])
  tab.press_in("Wren's turquoise bud vase", "enter")
  expect tab.texts(css(".facts .trouble")) == ["There's no room left for it anywhere."]
}

test "every job's whole rack is in view on a laptop" {
  set_time_limit(120s)
  tab = open_job("first-firing")
  tab.resize(1280, 720)
  for job in jobs {
    tab.click("{job.title}, 0 of 3 stars")
    (rack, bench) = (tab.bounding_box(css(".rack")), tab.bounding_box(css(".bench")))
    expect rack.height <= bench.height and not tab.overflows_horizontally(css(".bench"))
  }
}

test "a term's lots say whose they are, their promises and their glazes to come" {
  tab = open_term()
  expect tab.texts(css(".lot")) == [
    "13 wide", "7 wide", "Due now Ines 9 pts", "Due wk 2 Kenji 12 pts", "Tomas 9 pts",
    "Wren 6 pts", "→ celadon Bo 3 pts", "→ cobalt Noor 2 pts",
  ]
  expect tab.count(css(".is-passed-over")) == 0
  expect tab.attribute("Kenji's plum teapot", "aria-description")
    == "1 waiting. Promised for week 2."
}

test "a bowl that's back in its glaze is a lot apart from those that are still bare" {
  tab = open_term(bad[..1])
  expect tab.attribute("Noor's cobalt rice bowl", "aria-description") == "1 waiting"
  expect tab.attribute("Noor's bare rice bowl", "aria-description")
    == "2 waiting. To be glazed in cobalt."
}

test "the rack and the inspector say who was passed over, and which promises are past" {
  tab = open_term(idle[..3])
  expect Set.of(tab.texts(css(".is-passed-over"))) == Set.of<Text>(["Bo", "Noor", "Tomas", "Wren"])
  expect tab.texts("Tomas's honey jug") == ["Was due wk 2 Tomas 15 pts"]
  tab.press_in("Tomas's honey jug", "enter")
  tab.press("enter")
  expect tab.texts(css(".facts .notes"))
    == ["It was promised for week 2. Tomas was passed over last week."]
}

test "each week of a good term has its whole rack in view on a laptop" {
  tab = open_term(good[..each(0..4)])
  tab.resize(1280, 800)
  (rack, bench) = (tab.bounding_box(css(".rack")), tab.bounding_box(css(".bench")))
  expect rack.height <= bench.height and not tab.overflows_horizontally(css(".bench"))
}
