import test_tabs { css }
import ./driving { open_term, pots_on_rack }
import ./rules/sample_terms { bad, good }

with test_tabs

test "in week 1, all that's still to arrive can be read about, but isn't on the rack" {
  tab = open_term()
  expect pots_on_rack(tab) == 13 and not tab.is_visible("Past weeks")
  tab.click("Coming weeks")
  expect tab.texts(css(".week hgroup, .week tbody tr")) == [
    "Week 2 The gas kiln, 22 × 15, with shelves 11, 11, 11 and 11 wide.",
    "Bo 2 bare planters",
    "Ines 3 plum cups",
    "Tomas 1 honey jug week 2",
    "Wren 3 cobalt mugs",
    "Kenji 2 bare tall vases oxblood week 3",
    "Week 3 The bottle kiln, 17 × 19, with shelves 17, 10, 10 and 7 wide.",
    "Bo 2 bare salad bowls",
    "Noor 4 bare cups honey",
    "Tomas 2 celadon teapots",
    "Wren 2 turquoise bud vases week 3",
    "Week 4 The wood kiln, 26 × 13, with shelves 13, 13, 9 and 9 wide.",
    "Ines 2 plum mugs",
    "Wren 1 cobalt jug",
    "Kenji 1 oxblood moon jar week 4",
  ]
  expect tab.count(css("dialog .lot")) == 0
}

test "only the weeks after this one are coming" {
  tab = open_term(good[..2])
  tab.press_in("Coming weeks", "enter")
  expect tab.texts(css(".week h3")) == ["Week 4"]
  tab.press("escape")
  tab.click("Past weeks")
  expect tab.texts(css(".week h3")) == ["Week 2", "Week 1"]
  expect not open_term(good[..3]).is_visible("Coming weeks")
}

test "a week whose report was missed in a reload can still be read" {
  tab = open_term([], bad[0])
  tab.click("Fire the kiln")
  tab.reload()
  tab.click("Past weeks")
  expect tab.texts(css(".week dd")) == ["+2", "−5", "−5", "−8"]
  expect tab.texts(css(".week li")) == [
    "Ines's oxblood mug: fused. It was lost.",
    "Ines's oxblood mug: fused. It was lost.",
    "Kenji's plum teapot: underdone. It went back to the rack as it was.",
    "Tomas's honey mug: overfired. It was lost.",
    "Noor's bare rice bowl: sound. It went back to the rack in cobalt.",
  ]
}

test "the coming weeks' promises aren't cut off on a phone" {
  tab = open_term()
  tab.resize(360, 740)
  tab.click("Coming weeks")
  leaflet = tab.bounding_box(css(".leaflet"))
  cells = tab.bounding_boxes(css(".week td"))
  expect cells.size == 48 and cells.all(cell => cell.x + cell.width < leaflet.x + leaflet.width)
}
