import test_tabs { BoundingBox, BrowserTab, css, open_tab, role, wait }
import ./driving {
  drag_in, fire_at_once, is_within, loaded, open_example, open_job, open_mixed, open_term,
  window_of,
}
import ./rules/jobs { jobs }
import ./rules/sample_terms { good, idle }

with test_tabs

test "the README's example plays as it's written" {
  tab = open_tab("/")
  drag_in(tab, "Shelf, 15 wide", 7.5, 4.5)
  for (lot, across, up, heat) in [
    ("Ines's oxblood mug", 7.5, 0.5, 1322),
    ("Tomas's honey mug", 9.5, 5.5, 1234),
    ("Wren's turquoise bud vase", 3.0, 5.5, 1207),
  ] {
    drag_in(tab, lot, across, up)
    expect tab.texts(css(".facts p")) == ["The heat here is {heat}°, which is right for it."]
  }

  expect loaded(tab) == [
    "Shelf, 15 wide, 0 across and 4 up",
    "Ines's oxblood mug, 6 across and 0 up",
    "Tomas's honey mug, 8 across and 5 up",
    "Wren's turquoise bud vase, 2 across and 5 up",
  ]
  expect tab.texts(css(".meter p")) == ["27 points if fired"]
  fire_at_once(tab)
  expect tab.texts(css(".verdict > *"))
    == ["27 points", "Every pot came out well. The next star takes 40 points."]
  expect tab.name_of(css(".verdict .stars")) == "1 of 3 stars"
}

test "the heat map's lowest row is hot in the middle and warm at the walls" {
  tab = open_job("first-firing")
  expect tab.attribute(css(`.heat-map [y="-10"][data-zone=hot]`), "x") == "10"
  expect tab.attribute(css(`.heat-map [y="-10"][data-zone=hot]`), "width") == "130"
  expect tab.count(css(`.heat-map [y="-10"][data-zone=warm][width="10"]`)) == 2
  expect tab.count(css(".heat-map text")) == 4
}

test "a saved shelf is drawn on posts whose blocks add up to its height" {
  tab = open_job("first-firing", [(0, 0, 7)])
  expect tab.texts(css(".stamp")) == ["4", "2", "1", "4", "2", "1"]
}

test "the help's pictures show what its words say, and its keys don't reach the kiln" {
  tab = open_job("first-firing", [(1, 6, 0)])
  tab.focus(css("#piece-1"))
  tab.click("How to play")
  expect tab.count(css(".rules section:nth-child(1) .warning-mark")) == 2
  expect tab.count(css(".rules .warning-mark")) == 2
  for outcome in ["glossy", "underdone", "overfired"] {
    expect tab.count(css(".rules section:nth-child(3) .heat-badge[data-outcome={outcome}]")) == 1
  }

  expect tab.count(css(".rules section:nth-child(1) [data-outcome=fused]")) == 2
  expect tab.count(css(".rules section:nth-child(1) [data-outcome=glossy]")) == 1
  expect tab.count(css(".rules section:nth-child(4) [data-outcome=sound]")) == 2
  expect tab.count(css(".rules section:nth-child(5) [data-outcome=overfired].heat-badge")) == 1
  expect tab.count(css(".rules section:nth-child(6) [data-outcome=glossy].heat-badge")) == 2
  expect tab.count(css(".rules .heat-badge")) == 12
  expect tab.has_text(css(".rules"), "evens out the heat. Every square loses 20°, and gains 3°")
  expect tab.has_text(css(".rules"), "A pot that will fuse wears a cross")
  expect tab.has_text(css(".rules"), "A tick means that it's safe")

  tab.press("delete")
  tab.press("escape")
  expect not tab.is_visible(role(:dialog)) and loaded(tab).size == 1
}

test "the help gives the term's costs and goals" {
  tab = open_job("first-firing")
  tab.click("How to play")
  for rule in ["costs 5 points, once", "That costs 10 points", "for 150, 220 and 270", "is final"] {
    expect tab.has_text(css(".term-rules"), rule)
  }
}

test "the widest job fits a phone, before and after its firing" {
  tab = open_example(jobs[5])
  tab.resize(360, 740)
  expect not tab.overflows_horizontally(css("html"))
  fire_at_once(tab)
  expect not tab.overflows_horizontally(css("html"))
}

test "nothing that's done at random makes the page panic" {
  set_time_limit(120s)
  open_example(jobs[1]).run_random_steps(60)
}

test "nothing that's done at random in a term makes the page panic" {
  set_time_limit(120s)
  week = each(0, 3)
  open_term(good[..week], good[week]).run_random_steps(40)
}

test "on a phone, the first job's button to fire is in sight, whatever is selected" {
  tab = open_mixed()
  tab.resize(390, 800)
  fire_at_once(tab)
  tab.click("Restack")
  for id in [0, 1, 2, 3, 4, 6, 8] {
    tab.focus(css("#piece-{id}"))
    button = tab.bounding_box("Fire the kiln")
    expect button.y + button.height - tab.bounding_box(css("#top")).y <= 800.0
  }

  tab.click("Empty the kiln")
  expect tab.bounding_box(css("#top")).height <= 800.0
}

test "a tall kiln is in view on a phone when it's fired from the foot of the page" {
  tab = open_example(jobs[3])
  tab.resize(360, 600)
  tab.click("Fire the kiln")
  wait(1s)
  kiln = tab.bounding_box(css("#kiln"))
  expect kiln.y >= 0.0 and kiln.y + kiln.height <= 600.0
}

// Only the rack may go on past the window. A box that scrolled would hide things just as well.
fn check_fits_320(tab: BrowserTab) {
  expect not tab.overflows_horizontally(css("html, main > :not(.waiting), .report, .tally div"))
  for box in tab.bounding_boxes(css("header button, main :is(p, h2, li, dd, th, td, .stars)")) {
    expect is_within(BoundingBox { ..box, y: 0.0 }, window_of(320, 640))
  }
}

// A touch screen has larger buttons.
test "at 320 wide, every job and week fits, while it's stacked and once it's fired" {
  set_time_limit(120s)
  number = each(0..12)
  tab = if number < 8 {
    open_example(jobs[number], has_touch: true)
  } else {
    open_term(good[..number - 8], good[number - 8], has_touch: true)
  }

  tab.resize(320, 640)
  check_fits_320(tab)
  fire_at_once(tab)
  check_fits_320(tab)
}

test "at 320 wide, a finished term fits however its summary is sorted" {
  tab = open_term(idle, has_touch: each(false, true))
  tab.resize(320, 640)
  for column in 1..=4 {
    tab.click(css(".tally th:nth-child({column}) button"))
    check_fits_320(tab)
  }
}
