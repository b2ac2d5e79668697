import test_tabs { css }
import ./driving { open_job }

with test_tabs

test "the heat map's lowest row is hot in the middle and warm at the walls" {
  tab = open_job("first-firing")
  expect tab.attribute(css(`.heat-map [y="-10"][data-zone=hot]`), "x") == "10"
  expect tab.attribute(css(`.heat-map [y="-10"][data-zone=hot]`), "width") == "130"
  expect tab.count(css(`.heat-map [y="-10"][data-zone=warm][width="10"]`)) == 2
}

test "a saved shelf is drawn on posts whose blocks add up to its height" {
  tab = open_job("first-firing", [(0, 0, 7)])
  expect tab.texts(css(".stamp")) == ["4", "2", "1", "4", "2", "1"]
}
