import test_tabs { css }
import ./driving { loaded, open_crowded, open_example, open_job, point }
import ./rules/jobs { jobs }

with test_tabs

test "the plate over the door reads the heat of any square that's pointed at" {
  tab = open_crowded()
  expect tab.texts(css(".pyrometer")) == ["The little kiln"]
  point(tab, 7.5, 3.5)
  expect tab.texts(css(".pyrometer")) == ["1278° warm"]
  point(tab, 14.5, 10.5)
  expect tab.texts(css(".pyrometer")) == ["1117° cold"]
}

test "the heat is shown as it would be, while a pot is only being aimed" {
  tab = open_job("first-firing", [(1, 2, 0), (2, 6, 0)])
  expect tab.count(css(".crowding")) == 0
  tab.click("Bo's bare planter")
  point(tab, 12.0, 1.0)
  expect tab.texts(css(".crowding")) == ["crowded −16°"]
  expect tab.texts(css(".pyrometer")) == ["1270° warm"]
  expect tab.attribute(css(`.heat-map rect[y="-10"][data-zone=hot]`), "width") == "90"
}

test "the keys read a square's heat too, starting from the middle of the kiln" {
  tab = open_job("first-firing")
  tab.press_in("How to play", "tab")

  // 1336 - 14 each for five rows, and then for a sixth.
  expect tab.texts(css(".pyrometer")) == ["1266° warm"]
  tab.press("up")
  expect tab.texts(css(".pyrometer")) == ["1252° warm"]
  tab.press("tab")
  expect tab.texts(css(".pyrometer")) == ["The little kiln"]
}

test "the keys read every square, stop at the walls, and move no piece" {
  set_time_limit(120s)
  tab = open_example(jobs[0])
  (stack, before) = (jobs[0].example_stack(), loaded(tab))
  tab.focus(css("#piece-3"))
  tab.focus("Read a square's heat with the arrow keys")
  for key in ["left", "down"] {
    for _ in 0..10 { tab.press(key) }
  }

  // It goes to and fro up the kiln, and tries to pass the wall at the end of each row.
  for row in 0..11 {
    for i in 0..15 {
      column = if row % 2 == 0 { i } else { 14 - i }
      expect tab.has_text(css(".pyrometer"), "{heat_at(stack, Square { column, row })}°")
      expect tab.attribute(css(".probed"), "transform")
        == "translate({10 * column + 5} {-10 * row - 5})"
      tab.press(if row % 2 == 0 { "right" } else { "left" })
    }

    tab.press("up")
  }

  expect tab.attribute(css(".probed"), "transform") == "translate(145 -105)"
  expect loaded(tab) == before
}
