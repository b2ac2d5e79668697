import test_tabs { css }
import ./driving { open_job }
import ./rules/jobs { jobs }

with test_tabs

test "the rack sorts the work by the heat that it needs, and shows what's left" {
  tab = open_job("first-firing", [(1, 2, 0), (8, 9, 0)])
  expect tab.texts(css(".plank")) == [
    "Shelves posts included 15 wide", "Hot 1280–1339° 9 pts 6 pts", "Warm 1220–1279° 9 pts 9 pts",
    "Cool 1160–1219° 9 pts", "Bare 1130° or more 4 pts",
  ]
  expect tab.count(css(".plank[data-zone=cool] [data-glaze=turquoise]")) == 2
  expect tab.count(css(".stocked")) == 10 and tab.count(css(".is-gone")) == 2
  expect tab.count(css(".is-gone [data-glaze=oxblood]")) == 1
}

test "a pot that can't go anywhere says so" {
  tab = open_job("first-firing", [(0, 0, 3), (8, 0, 4), (9, 4, 4), (1, 9, 4), (2, 12, 4)])
  tab.press_in("Wren's turquoise bud vase", "enter")
  expect tab.texts(css(".facts .trouble")) == ["There's no room left for it anywhere."]
}

test "every job's whole rack is in view on a laptop" {
  set_time_limit(120s)
  tab = open_job("first-firing")
  tab.resize(1280, 720)
  for job in jobs {
    tab.click("{job.title}, 0 of 3 stars")
    (rack, bench) = (tab.bounding_box(css(".rack")), tab.bounding_box(css(".bench")))
    expect rack.height <= bench.height and not tab.overflows_horizontally(css(".bench"))
  }
}
