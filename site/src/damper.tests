import test_tabs { BrowserTab, css, open_tab }
import ./driving {
  damper, damper_label, drag_in, fire_at_once, loaded, mark_at, mixed, open_job, open_term, point,
}
import ./rules/jobs { jobs }
import ./rules/plan { Placement }
import ./rules/sample_terms { good }
import ./rules/samples { cup_and_mug }

with test_tabs

fn heat(tab: BrowserTab, column: Int, row: Int) -> Text {
  point(tab, F64(column) + 0.5, F64(row) + 0.5)
  tab.texts(css(".pyrometer"))[0]
}

fn meter(tab: BrowserTab) -> List<Text> { tab.texts(css(".meter p")) }

test "the plate and the zones follow the damper" {
  tab = open_tab("/")
  squares = [(7, 0), (7, 6), (7, 7), (0, 10)]
  hot_floor = css(`.heat-map [y="-10"][data-zone=hot]`)
  expect squares.map(((column, row)) => heat(tab, column, row))
    == ["1336° hot", "1252° warm", "1238° warm", "1133° cold"]
  expect tab.attribute(hot_floor, "width") == "130"
  tab.click("Damper open")
  expect squares.map(((column, row)) => heat(tab, column, row))
    == ["1316° hot", "1250° warm", "1239° warm", "1143° cold"]
  expect tab.attribute(hot_floor, "width") == "90"

  tab.click("The tea party, 0 of 3 stars")
  expect heat(tab, 8, 18) == "1176° cool"
  tab.click("Damper open")
  expect heat(tab, 8, 18) == "1210° cool"
}

test "the marks, the meter and the inspector follow the damper, which stops nothing from fusing" {
  tab = open_tab("/")
  drag_in(tab, "Ines's plum cup", 4.0, 0.5)
  drag_in(tab, "Tomas's honey mug", 11.5, 0.5)
  expect tab.texts(css(".facts p")) == ["The heat here is 1286°, which is 7° too hot."]
  expect mark_at(tab, 11, 1) == "flame" and meter(tab) == ["6 points if fired", "1 spoiled"]

  tab.click("Damper open")
  expect tab.texts(css(".facts p")) == ["The heat here is 1269°, which is right for it."]
  expect heat(tab, 3, 0) == "1280° hot" and meter(tab) == ["15 points if fired"]
  expect [mark_at(tab, 3, 0), mark_at(tab, 11, 1)] == ["tick", "tick"]

  drag_in(tab, "Bo's bare planter", 7.0, 0.5)
  for shown in ["Damper closed", "Damper open"] {
    expect [mark_at(tab, 3, 0), mark_at(tab, 6, 1)] == ["cross", "cross"]
    expect meter(tab) == ["9 points if fired", "2 spoiled"]
    tab.click(shown)
  }
}

const tea_party: List<Placement> = [
  (0, 0, 3), (1, 0, 14), (2, 0, 8), (3, 9, 10), (26, 3, 0), (6, 7, 0), (7, 10, 0), (8, 13, 0),
  (9, 2, 4), (20, 11, 4), (21, 1, 9), (22, 1, 10), (23, 1, 11), (24, 1, 12), (11, 5, 9),
  (12, 9, 11), (13, 13, 11), (15, 1, 15), (16, 8, 15), (17, 14, 15),
]

test "a firing and its cones have the damper's heat, and it's fixed while they're on show" {
  tab = open_job("tea-party", tea_party)
  high_up = [(13, 11), (3, 16), (14, 15)]
  expect meter(tab) == ["80 points if fired", "3 spoiled"]
  expect tab.count(css(".goal.is-reached")) == 2
  expect high_up.all(((column, row)) => mark_at(tab, column, row) == "snowflake")
  expect high_up.map(((column, row)) => heat(tab, column, row))
    == ["1215° cool", "1145° cold", "1155° cold"]

  tab.click("Damper open")
  tab.click("Fire the kiln")
  expect tab.is_disabled("Damper closed")
  tab.click("Skip the wait")
  tab.press("ctrl+z")
  expect tab.is_disabled("Damper closed") and tab.count(css(".gallery .is-spoiled")) == 0
  expect tab.texts(css(".verdict h2")) == ["104 points"]
  expect tab.name_of(css(".verdict .stars")) == "3 of 3 stars"
  expect tab.texts(css(".packs b"))
    == ["1175°", "1199°", "1180°", "1231°", "1255°", "1236°", "1274°", "1298°", "1274°"]
  for (place, degrees) in [("140 -110", 1228), ("35 -150", 1173), ("150 -150", 1180)] {
    tab.click(css(".fired[transform=\"translate({place})\"]"))
    expect tab.has_text(css(".facts"), "The heat here is {degrees}°")
  }

  tab.click("See how the technician would stack it")
  tab.click("Skip the wait")
  expect tab.is_disabled("Damper open") and tab.texts(css(".verdict h2")) == ["97 points"]
  tab.click("Back to my stack")
  expect tab.is_enabled("Damper closed")
}

test "moving the damper is a step of Undo, is saved for its own job, and outlasts emptying" {
  tab = open_job("first-firing", cup_and_mug)
  pieces = loaded(tab)
  tab.click("Damper open")
  tab.click("Undo")
  expect damper_label(tab) == "Damper open" and loaded(tab) == pieces and tab.is_disabled("Undo")
  expect meter(tab)[0] == "6 points if fired"
  tab.click("Redo")
  expect damper_label(tab) == "Damper closed" and loaded(tab) == pieces
  tab.reload()
  expect damper_label(tab) == "Damper closed" and meter(tab) == ["15 points if fired"]

  for other in ["Bowl night", "The term"] {
    tab.click("{other}, 0 of 3 stars")
    expect damper_label(tab) == "Damper open"
  }

  tab.click("First firing, 0 of 3 stars")
  tab.click("Empty the kiln")
  expect heat(tab, 7, 0) == "1316° hot" and tab.is_disabled("Empty the kiln")
}

test "in a term, the meter and the costs follow the damper, unless the heat is hidden" {
  tab = open_term([], good[0])
  expect meter(tab) == ["45 total if fired"]
  tab.click("Damper open")
  expect meter(tab) == ["31 total if fired", "1 spoiled"]
  expect heat(tab, 3, 1) == "1269° warm" and mark_at(tab, 3, 1) == "snowflake"
  expect tab.texts(css(".costs small")) == ["−5 points if fired"]

  tab.click("Show the heat")
  for shown in ["Damper closed", "Damper open"] {
    expect meter(tab) == ["45 points loaded"]
    tab.click(shown)
  }
}

test "the keys reach the damper from the plate and work it, and a pot stays in the hand" {
  tab = open_job("first-firing")
  tab.press_in("Tomas's honey mug", "enter")
  aimed = loaded(tab)
  tab.press_in("Read a square's heat with the arrow keys", "tab")
  tab.press("enter")
  expect tab.is_focused("Damper closed")
  tab.press("space")
  expect tab.is_focused("Damper open")
  tab.press("ctrl+z")
  expect damper_label(tab) == "Damper closed" and loaded(tab).is_empty()

  tab.press_in("Tomas's honey mug", "enter")
  tab.press_in(css(damper), "enter")
  expect loaded(tab) == aimed and tab.is_visible("Put it here")
}

test "a drag that ends on the damper doesn't move it" {
  tab = open_job("first-firing", cup_and_mug)
  if each(true, false) { point(tab, 11.5, 1.5) } else { tab.hover("Bo's bare planter") }
  tab.pointer_down()
  point(tab, 13.0, 13.0)
  tab.pointer_up()
  expect damper_label(tab) == "Damper open" and tab.count(css(".carried")) == 0
}

test "in each kiln and window, the damper is by the kiln and hides nothing" {
  set_time_limit(120s)
  tab = open_job("first-firing")
  for job in [jobs[0], jobs[2], jobs[3], jobs[4]] {
    tab.click("{job.title}, 0 of 3 stars")
    for (width, height) in [(1280, 800), (900, 600), (740, 330), (390, 800), (320, 640)] {
      tab.resize(width, height)
      button = tab.bounding_box(css(damper))
      others = tab.bounding_boxes(css("#chamber, .pyrometer, .brief, header"))
      expect not others.any(other => other.overlaps(button))
      expect button.x + button.width <= F64(width) and button.height >= 34.0
      expect (button.y - tab.bounding_box(css("#chamber")).y).abs() < 70.0
    }
  }
}

test "on a phone, a finger works the damper, with it and the button to fire both in sight" {
  tab = open_job("first-firing", mixed, has_touch: true)
  tab.resize(390, 800)
  for i, id in [0, 1, 2, 3, 4, 6, 8] {
    tab.focus(css("#piece-{id}"))
    tab.tap(if i % 2 == 0 { "Damper open" } else { "Damper closed" })
    (button, fire) = (tab.bounding_box(css(damper)), tab.bounding_box("Fire the kiln"))
    expect tab.bounding_box(css("#top")).y == 0.0 and fire.y + fire.height <= 800.0
    expect button.y >= 0.0 and button.height >= 44.0
  }
}
