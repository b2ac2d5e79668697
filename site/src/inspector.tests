import test_tabs { BrowserTab, css, wait }
import ./driving {
  click_at, is_within, open_crowded, open_job, open_term, point, tap_at, window_of,
}
import ./rules/sample_terms { idle }

with test_tabs

fn inspect(tab: BrowserTab, id: Int) -> List<Text> {
  tab.focus(css("#piece-{id}"))
  tab.texts(css(".facts > *"))
}

test "a pot's heat is that of its middle square, less what crowding holds back" {
  tab = open_crowded()

  // 1336 - 14 for a row - 9 each for four columns - 16.
  expect inspect(tab, 1) == [
    "Ines's oxblood mug needs 1280–1339° (cone 10)",
    "The heat here is 1270°, which is 10° too cool. Crowding holds back 16°.",
  ]
  expect inspect(tab, 4)[1]
    == "The heat here is 1306°, which is 27° too hot. Crowding holds back 16°."
  expect inspect(tab, 8) == [
    "Bo's bare planter needs 1130° or more",
    "The heat here is 1270°, which is right for it. Crowding holds back 16°.",
  ]
  expect tab.texts(css(".crowding")) == ["crowded −16°"]
}

test "a badge on each pot shows its square's zone, and how it would come out" {
  tab = open_crowded()
  expect tab.attribute(css(".heat-badge[data-outcome=overfired]"), "transform")
    == "translate(75 -15)"
  expect tab.attribute(css(".heat-badge[data-outcome=overfired]"), "data-zone") == "hot"
  expect tab.count(css(".heat-badge[data-outcome=underdone]")) == 1

  // The two on the shelf are too cool as well.
  expect tab.count(css(".heat-badge[data-outcome=fused]")) == 2
  expect tab.attribute(css(".heat-badge[data-outcome=sound]"), "data-zone") == "warm"
  expect tab.count(css(".heat-badge")) == 5
}

test "a pot names all that it's touching, and each contact is marked" {
  tab = open_crowded()
  expect inspect(tab, 2)[2] == "It's touching Ines's plum cup and the wall, and will fuse."
  expect tab.count(css(`.warning-mark [d="M0 -50L0 -80"]`)) == 1
  expect tab.count(css(`.warning-mark [d="M30 -50L30 -70"]`)) == 2
  expect tab.count(css(".warning-mark")) == 3
}

test "a shelf shows how its height adds up, and how crowded it is" {
  tab = open_job("bowl-night", [(0, 0, 3), (1, 8, 7), (2, 0, 4), (3, 0, 5), (4, 9, 8)])
  expect inspect(tab, 0)[1..] == [
    "Its top is at 4: 2 + 1 of post + 1 of shelf.",
    "Pots cover 53% of it, so it holds back 3° from everything above.",
  ]
  expect inspect(tab, 1)[1]
    == "Its top is at 8. Left: 4 below + 2 + 1 of post + 1 of shelf. Right: 4 + 2 + 1 of post + 1 of shelf."
  expect tab.texts(css(".crowding")) == ["crowded −3°", "crowded −21°"]
}

// A touch screen has larger buttons.
test "on a narrow phone, all of what a pot needs can be read, in the hand and in the kiln" {
  tab = open_job("first-firing", has_touch: each(false, true))
  tab.resize(each(320, 390), 640)
  tab.tap("Wren's turquoise bud vase")
  expect tab.texts(css(".facts small")) == ["2 × 4, needs 1160–1219° (cone 4)"]
  expect not tab.overflows_horizontally(css("html, .inspector, .facts, .handling"))
  need = tab.bounding_box(css(".facts small"))
  expect need.y + need.height - tab.bounding_box(css("#top")).y <= 640.0

  tap_at(tab, 7.0, 1.5)
  expect tab.texts(css(".facts small")) == ["needs 1160–1219° (cone 4)"]
  expect not tab.overflows_horizontally(css("html, .inspector, .facts, .handling"))
}

// The lines that can be read without scrolling the inspector or the page.
fn lines_in_sight(tab: BrowserTab, width: Int, height: Int) -> List<Text> {
  frames = tab.bounding_boxes(css(".inspector, .facts")) + [window_of(width, height)]
  var lines = List<Text>()
  for line in tab.texts(css(".facts > *")) {
    box = tab.bounding_box(css(".facts > *", text: line))
    if frames.all(frame => is_within(box, frame)) { lines.push(line) }
  }

  lines
}

const wall_warning = "It's touching the wall, and will fuse."

fn pick_vase_at_wall(width: Int, height: Int) -> List<Text> {
  tab = open_job("first-firing", [(0, 0, 4), (6, 0, 5)], has_touch: each(false, true))
  tab.resize(width, height)
  click_at(tab, 1.0, 6.5)
  lines_in_sight(tab, width, height)
}

test "on a tablet, a vase's warning is in sight with its heat" {
  (width, height) = each((960, 1000), (900, 700))
  expect pick_vase_at_wall(width, height) == [
    "Wren's turquoise bud vase needs 1160–1219° (cone 4)",
    "The heat here is 1189°, which is right for it.",
    wall_warning,
  ]
}

test "on a phone held sideways, the warning is in sight" {
  expect pick_vase_at_wall(932, 430).has(wall_warning)
}

test "on a tablet, a term's promise is in sight with the warning" {
  tab = open_term([], [("oxblood mug", 0, 0)])
  tab.resize(1024, 768)
  click_at(tab, 1.0, 1.5)
  expect lines_in_sight(tab, 1024, 768)[1..]
    == ["The heat here is 1268°, which is 12° too cool.", wall_warning, "Promised for this week."]
}

// A glazed bowl in the middle of three nests, where it touches twelve others.
fn open_nests() -> BrowserTab {
  open_job(
    "bowl-night",
    [
      (4, 0, 0), (5, 0, 1), (6, 0, 2), (7, 0, 3), (12, 0, 4), (8, 5, 0), (9, 5, 1), (14, 5, 2),
      (10, 5, 3), (11, 5, 4), (15, 8, 0), (16, 8, 1), (17, 8, 2),
    ],
    has_touch: true,
  )
}

// A tab, the point of a piece that there's a great deal to say about, and a way that it can't go.
// The bottle kiln leaves the inspector the least height, and a term's rack the least width.
fn open_wordy(number: Int) -> (BrowserTab, F64, F64, Text) {
  match number {
    0 => (open_nests(), 6.5, 3.5, "down")
    1 => (
      open_term(idle[..2], [
        ("bare soup bowl", 1, 0), ("bare soup bowl", 1, 1), ("bare soup bowl", 1, 2),
        ("turquoise bud vase", 6, 0), ("bare rice bowl", 8, 0), ("bare rice bowl", 8, 1),
        ("bare rice bowl", 8, 2), ("shelf 17", 0, 4),
      ]),
      7.0,
      1.5,
      "down",
    )
    else =>
      (open_job("bowl-night", [(0, 0, 3), (1, 8, 7), (2, 0, 4), (4, 9, 8)]), 11.5, 7.5, "right")
  }
}

test "at any width, all of the inspector's lines show, and it neither moves nor hides a square" {
  set_time_limit(120s)
  (tab, across, up, blocked) = open_wordy(each(0..3))
  for (width, height) in [
    (320, 640), (480, 800), (899, 600), (900, 600), (960, 1000), (1024, 600), (1100, 640),
    (1180, 600), (1280, 720), (1920, 1080), (740, 330), (932, 430), (1280, 590),
  ] {
    tab.resize(width, height)
    point(tab, across, up)
    chamber = tab.bounding_box(css("#chamber"))
    click_at(tab, across, up)
    tab.press(blocked)
    expect tab.has_text(css(".facts"), "There's no room for it further {blocked}.")
    inspector = tab.bounding_box(css(".inspector"))
    expect tab.bounding_box(css("#chamber")) == chamber and not inspector.overlaps(chamber)
    for line in tab.bounding_boxes(css(".facts > *, .facts small, .handling")) {
      expect is_within(line, inspector)
    }

    // In a smaller window, it's the page that may have to be scrolled.
    if width >= 900 and height >= 600 { expect is_within(inspector, window_of(width, height)) }
    tab.press("escape")
  }
}

test "at the foot of a phone's page, picking a piece with less to say doesn't move the kiln" {
  tab = open_nests()
  tab.resize(320, 640)
  click_at(tab, 6.5, 3.5)
  tab.scroll_by(css(".inspector"), 0.0, 900.0)
  wait(1s)
  point(tab, 2.5, 0.5)
  chamber = tab.bounding_box(css("#chamber"))
  click_at(tab, 2.5, 0.5)
  expect tab.has_text(css(".facts h3"), "Bo's bare soup bowl")
  expect tab.bounding_box(css("#chamber")) == chamber
}
