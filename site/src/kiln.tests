import test_tabs { BrowserTab, css }
import ./driving { fire_at_once, mark_at, open_example, open_job, open_mixed }
import ./rules/jobs { jobs }

with test_tabs

// The left, bottom, right and top of an element, to the nearest unit of the kiln.
fn edges(tab: BrowserTab, target: Str, units_across: Int) -> List<Int> {
  (chamber, box) = (tab.bounding_box(css("#chamber")), tab.bounding_box(target))
  (left, top) = (box.x - chamber.x, chamber.y + chamber.height - box.y)
  [left, top - box.height, left + box.width, top].map(pixels => {
    (pixels / chamber.width * F64(units_across)).round().to_int_clamped(-99, 99)
  })
}

// Between them, these jobs' examples have every shape.
test "each piece is drawn in the squares that the rules give it" {
  set_time_limit(120s)
  for job in [jobs[1], jobs[3], jobs[4], jobs[5]] {
    tab = open_example(job)
    stack = job.example_stack()
    for piece in stack.pieces() {
      expect edges(tab, css("#piece-{piece.id}"), job.work.kiln.width)
        == [piece.left, piece.bottom, piece.right(), piece.top()]
    }

    tab.close()
  }
}

test "a post reaches its shelf, the ruler reads its height, and firing moves nothing" {
  tab = open_job("bowl-night", [(1, 8, 7), (8, 11, 8)])
  expect edges(tab, css(`.post[transform^="translate(85 "]`), 15) == [8, 0, 9, 7]
  expect tab.texts(css(`.ruler text[y="-70"]`)) == ["7"]
  fire_at_once(tab)
  expect edges(tab, css(".fired"), 15) == [11, 8, 14, 10]
}

// One oxblood mug is too cool, and the other's heat is right.
test "only a pot that's safe wears a tick, and one that would fuse wears a cross instead" {
  tab = open_mixed()
  expect [mark_at(tab, 3, 1), mark_at(tab, 6, 1), mark_at(tab, 10, 1)]
    == ["cross", "cross", "flame"]
  expect [mark_at(tab, 1, 6), mark_at(tab, 6, 5), mark_at(tab, 11, 6)]
    == ["tick", "snowflake", "tick"]
  expect tab.count(css(".heat-badge")) == 6
}

test "a bare pot has no tick if it touches glaze, or if it's too cold" {
  tab = open_job("first-firing", [(1, 4, 0), (8, 7, 0)])
  expect mark_at(tab, 8, 1) == "cross"

  // 1336 - 14 each for nine rows - 9 each for six columns - 30 for the crowded floor is 1126.
  cold = open_job("bowl-night", [(1, 8, 8), (2, 1, 0), (4, 9, 0), (8, 12, 9)])
  expect mark_at(cold, 13, 9) == "snowflake"
}

// A line of text is a whole number of pixels high, and about a tenth taller than its font.
test "on a phone, even the widest kiln's ruler, marks and crowding labels are large enough to read" {
  tab = open_example(jobs[4])
  tab.resize(390, 800)
  for (selector, count, least) in [
    (".ruler text", 14, 12.0), (".crowding text", 3, 12.0), (".heat-badge circle", 11, 14.0),
  ] {
    boxes = tab.bounding_boxes(css("#kiln {selector}"))
    expect boxes.size == count and boxes.all(box => box.height.round() >= least)
  }
}
