import json
import test_tabs { BrowserTab, css, role, wait }
import ./driving {
  book_of, click_at, drag_in, jobs_key, loaded, open_job, open_term, point, tap_at, three_pots,
}
import ./rules/jobs { jobs }
import ./rules/plan { empty_plan }
import ./rules/sample_terms { idle }

with test_tabs

const mug = "Ines's oxblood mug"

fn drag(tab: BrowserTab, from: (F64, F64), to: (F64, F64)) {
  point(tab, from.0, from.1)
  tab.pointer_down()
  point(tab, to.0, to.1)
  tab.pointer_up()
}

test "a shelf and a pot are dragged in from the rack, and are still there after a reload" {
  tab = open_job("first-firing")
  drag_in(tab, "Shelf, 15 wide", 7.5, 4.5)
  drag_in(tab, mug, 5.5, 8.0)
  expect tab.attribute(mug, "aria-pressed") == "false"
  expect tab.attribute(mug, "aria-description") == "1 waiting"
  tab.reload()
  expect loaded(tab) == ["Shelf, 15 wide, 0 across and 4 up", "{mug}, 4 across and 5 up"]
}

test "a click picks a pot up and another puts it down, until its lot runs out" {
  tab = open_job("first-firing")
  for across in [2.5, 7.5, 12.5] {
    tab.click(mug)
    click_at(tab, across, 1.0)
  }

  expect loaded(tab) == ["{mug}, 1 across and 0 up", "{mug}, 6 across and 0 up"]
}

test "only the left button puts a piece down" {
  tab = open_job("first-firing", three_pots)
  click_at(tab, 5.5, 4.5)
  tab.press("backspace")
  expect loaded(tab) == ["{mug}, 6 across and 0 up"] and tab.texts(css(".meter b")) == ["9"]

  // The cup shows where it's aimed, so its middle is on the line between columns 3 and 4.
  cup = "Ines's plum cup"
  tab.click(cup)
  point(tab, 4.0, 0.5)
  tab.right_click(css("#piece-3"))
  expect tab.attribute(cup, "aria-pressed") == "true" and tab.texts(css(".meter b")) == ["9"]
  click_at(tab, 4.0, 0.5)
  expect loaded(tab)[1] == "{cup}, 3 across and 0 up" and tab.texts(css(".meter b")) == ["15"]
}

test "a shelf is raised by its post, and takes its pot along" {
  tab = open_job("first-firing", [(0, 0, 4), (1, 4, 5)])
  drag(tab, (0.5, 1.5), (0.5, 3.5))
  expect loaded(tab) == ["Shelf, 15 wide, 0 across and 6 up", "{mug}, 4 across and 7 up"]
}

test "a move that doesn't fit changes nothing, and says why" {
  tab = open_job("first-firing", [(0, 0, 4), (1, 4, 5), (2, 8, 0)])
  before = loaded(tab)
  drag(tab, (2.5, 4.5), (2.5, 9.5))
  expect tab.has_text(role(:status), "That would push {mug} through the roof.")
  drag(tab, (2.5, 4.5), (2.5, 2.5))
  expect tab.has_text(role(:status), "Shelf, 15 wide didn't fit. It would run into {mug}.")
  expect loaded(tab) == before
}

test "a pot that's dragged out of the kiln goes back to the rack, but a click leaves it" {
  tab = open_job("first-firing", [(1, 4, 0)])
  click_at(tab, 5.5, 1.5)
  expect loaded(tab).size == 1
  drag(tab, (5.5, 1.5), (19.0, 1.5))
  expect loaded(tab).is_empty()
  expect tab.attribute(mug, "aria-description") == "2 waiting"
}

test "a bowl is dropped into another, and the nest then moves as one" {
  tab = open_job("bowl-night")
  drag_in(tab, "Bo's bare soup bowl", 4.5, 1.0)
  drag_in(tab, "Noor's bare rice bowl", 5.5, 3.0)
  drag(tab, (4.5, 0.5), (9.5, 0.5))
  expect loaded(tab)
    == ["Bo's bare soup bowl, 7 across and 0 up", "Noor's bare rice bowl, 8 across and 1 up"]
}

test "a touch that's interrupted leaves the pot where it was, and a second finger is ignored" {
  tab = open_job("first-firing", [(1, 4, 0)])
  kiln = css("#kiln")
  tab.finger_down(kiln, 55.0, -15.0)
  tab.finger_move(kiln, 105.0, -15.0)
  expect loaded(tab) == ["{mug}, 9 across and 0 up"]
  tab.finger_down(kiln, 15.0, -55.0, finger: 2)
  tab.finger_up(finger: 2)
  expect loaded(tab) == ["{mug}, 9 across and 0 up"]
  tab.cancel_touch()
  expect loaded(tab) == ["{mug}, 4 across and 0 up"]
}

test "a finger taps a pot on the rack, and then its place" {
  tab = open_job("first-firing")
  tab.tap(mug)
  tap_at(tab, 7.5, 1.5)
  expect loaded(tab) == ["{mug}, 6 across and 0 up"]
}

test "on a phone, a finger drags a shelf up from the rack" {
  tab = open_job("first-firing")
  tab.resize(390, 800)
  tab.finger_down("Shelf, 15 wide", 20.0, 20.0)
  tab.finger_move("Shelf, 15 wide", 24.0, -60.0)
  tab.finger_move(css("#kiln"), 75.0, -55.0)
  tab.finger_up()
  expect loaded(tab) == ["Shelf, 15 wide, 0 across and 5 up"]
}

test "a drag ends harmlessly if another tab opens another job, and the next one works" {
  tab = open_job("first-firing")
  tab.hover(mug)
  tab.pointer_down()
  point(tab, 7.5, 1.0)
  tab.store(:local, jobs_key, json.encode(book_of(jobs[1], empty_plan)))
  tab.pointer_up()
  expect loaded(tab).is_empty()
  drag_in(tab, "Bo's bare soup bowl", 4.5, 1.0)
  expect loaded(tab) == ["Bo's bare soup bowl, 2 across and 0 up"]
}

test "a pot that's put down by tapping a shelf is the one that then goes back to the rack" {
  tab = open_job("first-firing", [(0, 0, 4), (2, 1, 5)])
  before = loaded(tab)
  tab.tap(mug)
  tap_at(tab, 7.5, 4.5)
  expect loaded(tab).size == 3
  tab.tap("Back to the rack")
  expect loaded(tab) == before
}

// The places are on a bowl, a shelf, a post, a cup's edge, and nothing.
test "whatever a finger or a mouse puts a piece down on, that piece is then the one selected" {
  set_time_limit(120s)
  bowl = "Noor's bare rice bowl"
  tab = open_job("bowl-night", [(0, 0, 4), (2, 1, 0), (18, 6, 5)])
  is_by_finger = each(false, true)
  for (across, up) in [(4.5, 1.0), (2.5, 4.5), (12.5, 2.0), (7.7, 6.0), (10.5, 9.0)] {
    tab.click(bowl)
    if is_by_finger { tap_at(tab, across, up) } else { click_at(tab, across, up) }
    expect tab.attribute(bowl, "aria-description") == "3 waiting"
    expect tab.texts(css(".facts h3")) == ["{bowl} needs 1130° or more"]
    tab.click("Undo")
  }
}

test "a finger taps a piece to inspect it, and an empty square to let go of it" {
  tab = open_job("first-firing", [(1, 4, 0)])
  for (x, title) in [(5.5, "{mug} needs 1280–1339° (cone 10)"), (11.5, "Nothing is selected")] {
    tap_at(tab, x, 1.5)
    expect tab.texts(css(".facts h3")) == [title]
  }
}

// The finger starts in the middle of the lot, and goes straight to the middle of the square.
fn drag_by_finger(tab: BrowserTab, lot: Str, column: Int, row: Int) {
  box = tab.bounding_box(lot)
  tab.finger_down(lot, box.width / 2.0, box.height / 2.0)
  tab.finger_move(css("#kiln"), F64(10 * column + 5), F64(-10 * row - 5))
  tab.finger_up()
}

test "on a tablet, a finger drags a pot or a shelf straight into the kiln" {
  set_time_limit(120s)
  (width, height) = each((1024, 768), (1180, 820), (932, 430), (768, 1024))
  tab = open_job("first-firing", has_touch: true)
  tab.resize(width, height)
  for (lot, row, place, points) in [
    (mug, 0, "6 across and 0 up", 9),
    ("Bo's bare planter", 0, "6 across and 0 up", 4),
    ("Shelf, 15 wide", 4, "0 across and 4 up", 0),
  ] {
    drag_by_finger(tab, lot, 7, row)
    expect loaded(tab) == ["{lot}, {place}"]
    expect tab.texts(css(".meter p")) == ["{points} points if fired"]
    tab.click("Empty the kiln")
  }
}

test "on a phone, a level swipe scrolls the rack, and a drag up from it loads a pot" {
  tab = open_job("first-firing", has_touch: true)
  tab.resize(390, 800)
  cup = "Ines's plum cup"
  before = tab.bounding_box(cup)
  tab.finger_down(cup, 20.0, 20.0)
  tab.finger_move(cup, -100.0, 20.0)
  tab.finger_up()
  expect tab.bounding_box(cup).x < before.x - 60.0 and loaded(tab).is_empty()

  drag_by_finger(tab, "Tomas's honey mug", 7, 0)
  expect loaded(tab) == ["Tomas's honey mug, 6 across and 0 up"]

  tab.finger_down(cup, 20.0, 20.0)
  tab.finger_move(cup, 220.0, 20.0)
  tab.finger_up()
  expect tab.bounding_box(cup) == before and loaded(tab).size == 1
}

// Each lot that's in sight is dragged to another square, so the drags set off at many angles.
fn compare_finger_with_mouse(tab: BrowserTab, columns: Int, rows: Int) {
  bench = tab.bounding_box(css(".bench"))
  var compared = 0
  for id in 0..40 {
    lot = css("#lot-{id}")
    if tab.count(lot) == 0 { continue }
    box = tab.bounding_box(lot)
    if box.y + box.height > bench.y + bench.height + 1.0
        or box.x + box.width > bench.x + bench.width {
      continue
    }

    (column, row) = (id * 7 % columns, id * 5 % rows)
    drag_in(tab, lot, F64(column) + 0.5, F64(row) + 0.5)
    by_mouse = tab.name_of(css(".piece"))
    tab.click("Undo")
    drag_by_finger(tab, lot, column, row)
    expect tab.count(css(".piece")) == 1 and tab.name_of(css(".piece")) == by_mouse
    tab.click("Undo")
    compared += 1
  }

  expect compared >= 4
}

test "with the rack beside the kiln or all in sight, a finger loads each lot where a mouse does" {
  set_time_limit(120s)
  (name, columns, rows, width, height) = each(
    ("first-firing", 15, 11, 768, 1024),
    ("first-firing", 15, 11, 899, 700),
    ("tall-order", 17, 19, 1024, 640),
    ("winter-market", 22, 15, 1366, 1024),
    ("term", 26, 13, 900, 800),
  )

  tab = if name == "term" { open_term(idle[..3]) } else { open_job(name, has_touch: true) }
  tab.resize(width, height)
  wait(100ms)
  compare_finger_with_mouse(tab, columns, rows)
}

// The strip is at its left end, so a finger that goes right has nothing to bring into sight.
test "on a strip, a drag loads the piece unless it sets off sideways and can scroll the rack" {
  tab = open_job("first-firing", has_touch: true)
  tab.resize(390, 800)
  wait(100ms)
  (across, up, count) = each((-40.0, 50.0, 1), (40.0, 50.0, 1), (50.0, 10.0, 1), (-50.0, 40.0, 0))
  tab.finger_down(mug, 20.0, 20.0)
  tab.finger_move(mug, 20.0 + across, 20.0 - up)
  tab.finger_move(css("#kiln"), 75.0, -5.0)
  tab.finger_up()
  expect loaded(tab).size == count
}

fn swipe_right(tab: BrowserTab, from: Str, window_width: Int) {
  tab.finger_down(from, 15.0, 15.0)
  tab.finger_move(from, F64(window_width - 2) - tab.bounding_box(from).x, 5.0)
  tab.finger_up()
  wait(1s)
}

test "no swipe from any part of the rack takes the browser back a page" {
  set_time_limit(120s)
  (width, height) = each((390, 800), (768, 1024), (1024, 640))
  tab = open_job(if width == 1024 { "tall-order" } else { "first-firing" }, has_touch: true)
  tab.visit("/?later")
  tab.resize(width, height)
  wait(100ms)
  for part in ["#lot-0", ".plank:first-child h3"] {
    swipe_right(tab, css(part), width)
    expect tab.address() == "/?later"
  }

  // At 768 the whole rack is in sight, so it has no sign.
  if width == 768 { return }
  tab.click(css(".more button"))
  wait(100ms)
  swipe_right(tab, css(".bench + .more button"), width)
  expect tab.address() == "/?later"
}

test "a piece that's as near to two places takes the one toward the kiln's middle, in any window" {
  set_time_limit(120s)
  tab = open_job("first-firing")
  for (width, height) in [(1280, 800), (1180, 820), (768, 1024), (390, 800)] {
    tab.resize(width, height)
    for (across, left) in [(3.5, 3), (7.5, 7), (11.5, 10)] {
      drag_in(tab, "Ines's plum cup", across, 0.5)
      expect tab.name_of(css(".piece")) == "Ines's plum cup, {left} across and 0 up"
      tab.click("Undo")
    }
  }
}
