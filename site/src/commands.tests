import test_tabs { css, open_tab, role }
import ./driving { loaded, open_job, point }

with test_tabs

const mug = "Ines's oxblood mug"

test "the kiln can be loaded, rearranged and unloaded by the keys alone" {
  tab = open_job("first-firing")
  tab.press_in("Shelf, 15 wide", "enter")
  tab.press("up")
  tab.press("enter")
  tab.press_in(mug, "enter")
  tab.press("right")
  tab.press("enter")
  expect loaded(tab) == ["Shelf, 15 wide, 0 across and 5 up", "{mug}, 2 across and 0 up"]

  tab.press_in(css("#piece-1"), "up")
  tab.press_in(css("#piece-0"), "down")
  expect loaded(tab) == ["Shelf, 15 wide, 0 across and 4 up", "{mug}, 2 across and 5 up"]
  tab.press("delete")
  expect loaded(tab).is_empty()
}

test "the inspector's buttons place a pot, move it and take it out" {
  tab = open_job("first-firing")
  tab.click(mug)
  tab.click("Move right")
  tab.click("Put it here")
  tab.click("Move left")
  expect tab.has_text(role(:status), "There's no room for it further left.")
  tab.click("Move right")
  expect loaded(tab) == ["{mug}, 1 across and 0 up"]
  tab.click("Back to the rack")
  expect loaded(tab).is_empty()
}

test "Escape puts back a pot that was picked up, and there's then nothing to undo" {
  tab = open_job("first-firing")
  tab.press_in(mug, "enter")
  expect loaded(tab).size == 1
  tab.press("escape")
  expect loaded(tab).is_empty() and tab.is_disabled("Undo")
}

test "Escape gives up a drag, and letting go afterward does nothing" {
  tab = open_job("first-firing")
  tab.hover(mug)
  tab.pointer_down()
  point(tab, 7.5, 1.0)
  tab.press("escape")
  point(tab, 8.5, 1.0)
  tab.pointer_up()
  expect loaded(tab).is_empty() and tab.attribute(mug, "aria-pressed") == "false"
}

test "a drag that ends where it began isn't a step to undo" {
  tab = open_job("first-firing", [(1, 4, 0), (2, 9, 0)])
  point(tab, 5.5, 1.5)
  tab.pointer_down()
  point(tab, 2.5, 1.5)
  point(tab, 5.5, 1.5)
  tab.pointer_up()
  expect tab.is_disabled("Undo")
}

test "emptying the kiln can be undone and redone" {
  tab = open_job("first-firing", [(0, 0, 4), (1, 4, 5)])
  before = loaded(tab)
  tab.click("Empty the kiln")
  expect loaded(tab).is_empty()
  tab.press("ctrl+z")
  expect loaded(tab) == before and tab.is_disabled("Undo")
  tab.click("Redo")
  expect loaded(tab).is_empty() and tab.is_disabled("Redo")
}

test "a change in another tab shows here, and can't be undone from here" {
  tab = open_job("first-firing", [(1, 4, 0)])
  tab.press_in(css("#piece-1"), "right")
  other = open_tab("/")
  other.press_in(css("#piece-1"), "right")
  expect loaded(tab) == ["{mug}, 6 across and 0 up"] and tab.is_disabled("Undo")
}

test "the heat can be hidden, but contacts are still marked" {
  tab = open_job("first-firing", [(1, 0, 0)])
  expect tab.count(css(".heat-map, .heat-badge")) == 2
  tab.press("h")
  expect tab.count(css(".heat-map, .heat-badge")) == 0 and tab.count(css(".warning-mark")) == 1
}
