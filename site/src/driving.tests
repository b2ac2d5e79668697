// What the page tests share.
import json { Json }
import test_tabs { BoundingBox, BrowserTab, css, open_blank_tab }
import ./rules/job { Job }
import ./rules/job_book { JobBook }
import ./rules/jobs { jobs }
import ./rules/logbook { Logbook }
import ./rules/plan { Placement, Plan, empty_plan, with_damper_open }
import ./rules/sample_terms { Layout, load, play }

pub const jobs_key = "stacking-the-kiln"
pub const kept_key = "stacking-the-kiln-kept"
pub const term_key = "stacking-the-kiln-term"

// What's saved once a job has been opened and stacked.
pub fn book_of(job: Job, plan: Plan) -> JobBook {
  var book = JobBook()
  book.turn_to(job)
  book.restack(job, empty_plan, plan)
  book
}

fn open_saved(book: JobBook, logbook: Logbook?, has_touch: Bool) -> BrowserTab {
  tab = open_blank_tab()
  if has_touch { tab.add_touch_screen() }
  tab.store(:local, jobs_key, json.encode(book))
  if logbook is some(saved) { tab.store(:local, term_key, json.encode(saved)) }
  tab.visit("/")
  tab
}

// Saves as another tab would, while this one is frozen or in the browser's back/forward cache.
pub fn save_unheard<T: Json>(tab: BrowserTab, key: Str, save: T) {
  tab.store(:local, key, json.encode(save), is_heard: false)
}

// Opens the page as it would be if this job had been left with these pieces in its kiln.
pub fn open_job(
  name: Str,
  placements: List<Placement> = [],
  has_touch: Bool = false,
) -> BrowserTab {
  job = jobs.first_where(job => job.name == name) else panic("there's no job called {name}")
  open_saved(book_of(job, with_damper_open(placements)), none, has_touch)
}

pub fn open_example(job: Job, has_touch: Bool = false) -> BrowserTab {
  open_saved(book_of(job, job.example), none, has_touch)
}

// What's saved once these weeks have been fired, and the next has been loaded.
pub fn logbook_of(fired: [Layout], loading: Layout = [], restarts: Int = 0) -> Logbook {
  var book = Logbook()
  for _ in 0..restarts { book.restart(book.bookmark()) }
  play(edit book, fired)
  load(edit book, loading)
  book
}

pub fn open_term(
  fired: [Layout] = [],
  loading: Layout = [],
  has_touch: Bool = false,
) -> BrowserTab {
  var book = JobBook()
  book.turn_to(none)
  open_saved(book, logbook_of(fired, loading), has_touch)
}

pub fn is_within(inner: BoundingBox, outer: BoundingBox) -> Bool {
  inner.x >= outer.x - 1.0
    and inner.y >= outer.y - 1.0
    and inner.x + inner.width <= outer.x + outer.width + 1.0
    and inner.y + inner.height <= outer.y + outer.height + 1.0
}

pub fn window_of(width: Int, height: Int) -> BoundingBox {
  BoundingBox { x: 0.0, y: 0.0, width: F64(width), height: F64(height) }
}

pub fn pots_on_rack(tab: BrowserTab) -> Int { tab.count(css(".stocked:not(.is-gone) .pot")) }

// The term's heading, and the sentences under it.
pub fn standing(tab: BrowserTab) -> List<Text> { tab.texts(css(".brief h2, .brief > p")) }

// Each piece in the kiln as a screen reader would hear it, in the order of the stock.
pub fn loaded(tab: BrowserTab) -> List<Text> {
  var names = List<Text>()
  for id in 0..40 {
    if tab.count(css("#piece-{id}")) > 0 { names.push(tab.name_of(css("#piece-{id}"))) }
  }

  names
}

// The symbol that's drawn on a square of the kiln, going by its shape.
pub fn mark_at(tab: BrowserTab, column: Int, row: Int) -> Text {
  badge = "#kiln .heat-badge[transform=\"translate({10 * column + 5} {-10 * row - 5})\"]"
  match tab.attribute(css("{badge} path"), "d") else "" {
    "M-1.6 0l1.1 1.3 2.1-2.5" => "tick"
    "M0-2.7v5.4M-2.3-1.35l4.6 2.7M-2.3 1.35l4.6-2.7" => "snowflake"
    "M.2-3C.6-1.5 2-.8 2 .7a2 2 0 0 1-4 0Q-2-.4-1.3-1q.1.9.6.9Q-1-2 .2-3Z" => "flame"
    "M-1.7-1.7l3.4 3.4M-1.7 1.7l3.4-3.4" => "cross"
    else => "something else"
  }
}

// Moves the pointer to a point that's this many units across the kiln and up it.
pub fn point(tab: BrowserTab, across: F64, up: F64) {
  tab.point_at(css("#kiln"), across * 10.0, -up * 10.0)
}

pub fn click_at(tab: BrowserTab, across: F64, up: F64) {
  point(tab, across, up)
  tab.pointer_down()
  tab.pointer_up()
}

pub fn tap_at(tab: BrowserTab, across: F64, up: F64) {
  tab.finger_down(css("#kiln"), across * 10.0, -up * 10.0)
  tab.finger_up()
}

pub fn drag_in(tab: BrowserTab, lot: Str, across: F64, up: F64) {
  tab.hover(lot)
  tab.pointer_down()
  point(tab, across, up)
  tab.pointer_up()
}

// On the floor, two mugs touch and a honey mug is too hot. On the shelf are a bud vase in the right
// place, a plum cup that's too cool, and a bare planter.
pub const mixed: List<Placement> = [
  (0, 0, 4), (1, 2, 0), (2, 5, 0), (4, 9, 0), (6, 1, 5), (3, 6, 5), (8, 10, 5),
]

pub fn open_mixed() -> BrowserTab { open_job("first-firing", mixed) }

// The floor has 10 of its 15 units covered, which is 66%, so it holds back 16 degrees.
pub fn open_crowded() -> BrowserTab {
  open_job("first-firing", [(0, 0, 4), (1, 2, 0), (4, 6, 0), (8, 10, 0), (2, 0, 5), (3, 3, 5)])
}

// It's the README's example: a shelf, an oxblood mug, the honey mug and a turquoise bud vase.
pub const three_pots: List<Placement> = [(0, 0, 4), (1, 6, 0), (4, 8, 5), (6, 2, 5)]

pub fn fire_at_once(tab: BrowserTab) {
  tab.click("Fire the kiln")
  tab.click("Skip the wait")
}

// Returns the total, which the meter has to have foretold.
pub fn fire_week(tab: BrowserTab) -> Text {
  foretold = tab.texts(css(".meter b"))[0]
  fire_at_once(tab)
  expect tab.texts(css(".verdict h2")) == ["{foretold} points"]
  foretold
}

pub const damper = ".damper"

pub fn damper_label(tab: BrowserTab) -> Text { tab.name_of(css(damper)) }
