import test_tabs { BrowserTab, css, wait }
import ./driving {
  click_at, is_within, loaded, open_job, open_term, pots_on_rack, standing, tap_at, window_of,
}
import ./rules/jobs { jobs }
import ./rules/sample_terms { idle }

with test_tabs

fn more(way: Str) -> Text { "More of the rack, further {way}" }

// The ways in which the page says that the rack goes on.
fn signs(tab: BrowserTab) -> List<Text> {
  wait(100ms)
  ways: List<Text> = ["left", "right", "up", "down"]
  ways.filter(way => tab.is_visible(more(way)))
}

fn is_in_sight(tab: BrowserTab, target: Str) -> Bool {
  is_within(tab.bounding_box(target), tab.bounding_box(css(".bench")))
}

const planter = "Bo's bare planter"

test "on a phone, a finger follows the sign to a bare planter, and loads it" {
  tab = open_job("first-firing")
  tab.resize(390, 800)
  expect signs(tab) == ["right"] and not is_in_sight(tab, planter)
  if each(true, false) {
    tab.tap(more("right"))
    expect signs(tab) == ["left", "right"]
    tab.tap(more("right"))
  } else {
    tab.finger_down(css(".surround"), 330.0, 60.0)
    tab.finger_move(css(".surround"), 5.0, 60.0)
    tab.finger_up()
  }

  expect signs(tab) == ["left"] and is_in_sight(tab, planter)
  tab.tap(planter)
  tap_at(tab, 7.0, 1.5)
  expect loaded(tab) == ["{planter}, 5 across and 0 up"]
}

const mug = "Noor's bare mug"

test "in a low window, a mouse follows the sign to the bare row's captions, and back" {
  tab = open_job("tall-order")
  tab.resize(1024, 640)
  expect signs(tab) == ["down"] and not is_in_sight(tab, css(".plank:last-child"))
  if each(true, false) { tab.click(more("down")) } else { tab.scroll_by(css(".bench"), 0.0, 100.0) }
  expect signs(tab) == ["up"] and is_in_sight(tab, css(".plank:last-child"))
  tab.click(mug)
  click_at(tab, 5.5, 1.0)
  expect loaded(tab) == ["{mug}, 4 across and 0 up"]
  tab.click(more("up"))
  expect signs(tab) == ["down"]
}

test "the keys press a sign, and still reach the kiln once it has gone" {
  tab = open_job("tall-order")
  tab.resize(1024, 640)
  expect signs(tab) == ["down"]
  tab.press_in(more("down"), "enter")
  expect signs(tab) == ["up"] and is_in_sight(tab, css(".plank:last-child"))
  tab.press("h")
  expect tab.count(css(".heat-map")) == 0
}

test "Tab brings each lot into sight in turn, caption and all" {
  set_time_limit(120s)
  (name, width, height) = each(("tall-order", 1024, 640), ("winter-market", 390, 800))
  tab = open_job(name)
  tab.resize(width, height)
  tab.focus("Damper open")
  for _ in 0..tab.count(css(".lot")) {
    tab.press("tab")
    expect is_in_sight(tab, css(".lot:focus"))
  }

  tab.press("enter")
  tab.press("enter")
  expect loaded(tab).size == 1
}

test "the signs follow the window and the job, and come back after a firing" {
  tab = open_job("tall-order", [(5, 2, 0)])
  tab.resize(1280, 720)
  expect signs(tab).is_empty()
  tab.resize(1024, 640)
  expect signs(tab) == ["down"]
  tab.click("Fire the kiln")
  tab.click("Skip the wait")
  tab.click("Restack")
  expect signs(tab) == ["down"]
  tab.click("Bowl night, 0 of 3 stars")
  expect signs(tab).is_empty()
}

test "when the window ends above the foot of the rack, a sign in the window leads down to it" {
  (width, height) = each((740, 330), (1024, 400), (915, 280))
  window = window_of(width, height)
  tab = open_job("bowl-night")
  tab.resize(width, 600)
  expect not signs(tab).has("down")
  tab.resize(width, height)
  expect signs(tab).has("down") and is_within(tab.bounding_box(more("down")), window)
  tab.tap(more("down"))
  expect not signs(tab).has("down")
    and tab.bounding_boxes(css(".plank")).last() is some(bare)
    and bare.y >= 0.0
    and bare.y + bare.height <= window.height + 1.0
}

// The position of each lot that shows whole, with no button over it.
fn lots_in_sight(tab: BrowserTab) -> List<Int> {
  (bench, lots) = (tab.bounding_box(css(".bench")), tab.bounding_boxes(css(".lot")))
  buttons = signs(tab).map(way => tab.bounding_box(more(way)))
  List.filled_by(lots.size, i => i).filter(i => {
    is_within(lots[i], bench) and not buttons.any(button => button.overlaps(lots[i]))
  })
}

test "in every job, following the signs shows each lot whole" {
  set_time_limit(120s)
  (width, height, way) = each((360, 740, "right"), (900, 600, "down"))
  tab = open_job("first-firing")
  tab.resize(width, height)
  for job in jobs {
    tab.click("{job.title}, 0 of 3 stars")
    tab.reload()
    var seen = Set.of(lots_in_sight(tab))
    while signs(tab).has(way) {
      tab.click(more(way))
      for lot in lots_in_sight(tab) { seen.add(lot) }
    }

    expect seen.size == tab.count(css(".lot"))
  }
}

test "on a phone, a finger reaches every lot of an idle term's last week" {
  set_time_limit(120s)
  tab = open_term(idle[..3])
  tab.resize(390, 800)
  expect pots_on_rack(tab) == 32 and not tab.overflows_horizontally(css("html"))
  expect standing(tab)[1] == "−98 points so far. Passed over last week: Bo, Noor, Tomas and Wren."
  expect tab.texts("Kenji's oxblood moon jar") == ["Due now Kenji 18 pts"]

  lots = tab.count(css(".lot"))
  var seen = Set.of(lots_in_sight(tab))
  while signs(tab).has("right") {
    tab.tap(more("right"))
    for lot in lots_in_sight(tab) { seen.add(lot) }
  }

  expect seen.size == lots and lots == 18
  tab.tap("Kenji's oxblood moon jar")
  expect tab.texts(css(".facts .notes")) == ["Promised for this week."]
  tap_at(tab, 4.5, 1.5)
  expect loaded(tab) == ["Kenji's oxblood moon jar, 2 across and 0 up"]
}

fn covers_a_heading(tab: BrowserTab) -> Bool {
  buttons = signs(tab).map(way => tab.bounding_box(more(way)))
  tab.bounding_boxes(css(".plank h3")).any(heading => buttons.any(it => it.overlaps(heading)))
}

test "on a phone, no sign covers a heading, however the rack is scrolled" {
  set_time_limit(120s)
  (width, height) = each((390, 800), (320, 640), (915, 412))
  tab = if each(true, false) { open_job("first-firing") } else { open_term(idle[..3]) }
  tab.resize(width, height)
  expect not covers_a_heading(tab)
  while signs(tab).has("right") {
    tab.scroll_by(css(".bench"), 70.0, 0.0)
    expect signs(tab).has("left") and not covers_a_heading(tab)
  }
}

test "nor does the sign that leads down, wherever in the rack the window ends" {
  tab = open_job("long-fire")
  for height in 340..=460 by 15 {
    tab.resize(320, height)
    expect signs(tab).has("down") and not covers_a_heading(tab)
    button = tab.bounding_box(more("down"))
    expect button.y + button.height <= F64(height)
  }
}
