// A term from its first week to its last, and on into the next.
import json
import test_tabs { BrowserTab, css, open_blank_tab }
import ./driving { drag_in, fire_week, jobs_key, kept_key, loaded, pots_on_rack, standing }
import ./rules/jobs { jobs }
import ./rules/parts { Part }
import ./rules/sample_terms { Layout, bad, good, played, stack_in }
import ./words

with test_tabs

fn pieces_for(weeks: [Layout], week: Int) -> List<Part> {
  stack_in(played(weeks[..week - 1]), weeks[week - 1]).pieces()
}

fn drag_all(tab: BrowserTab, pieces: [Part]) {
  for piece in pieces {
    middle = F64(piece.left + piece.right()) / 2.0
    drag_in(tab, words.title_of(piece), middle, F64(piece.bottom) + 0.5)
  }
}

fn look_in_on_first_job(tab: BrowserTab) {
  tab.click("First firing, 3 of 3 stars")
  expect loaded(tab).size == 8 and tab.is_visible("Your best is 60")
  expect tab.texts(css(".kept small")) == ["60 points"] and tab.is_disabled(css(".kept"))
  tab.click(css("nav .term"))
}

test "a whole term is played by mouse beside an older save, which stays as it was" {
  set_time_limit(300s)
  tab = open_blank_tab()
  example = jobs[0].example.placements
  old_kept = json.fill(`{"plans":{"first-firing":?}}`, example)
  old_save = json.fill(
    `{"job":"first-firing","plans":{"first-firing":?},"bests":{"first-firing":{"points":60,"stars":3}}}`,
    example,
  )

  tab.store(:local, jobs_key, old_save)
  tab.store(:local, kept_key, old_kept)
  tab.visit("/")
  look_in_on_first_job(tab)

  var totals = List<Text>()
  for week in 1..=4 {
    pieces = pieces_for(good, week)
    drag_all(tab, pieces[..7])
    if week == 3 {
      left = (standing(tab), loaded(tab))
      look_in_on_first_job(tab)
      tab.reload()
      expect (standing(tab), loaded(tab)) == left and left.1.size == 7
    }

    drag_all(tab, pieces[7..])
    totals.push(fire_week(tab))
    if week < 4 { tab.click("On to week {week + 1}") }
  }

  expect totals == ["45", "126", "209", "302"]
  tab.click("Start a new term")
  expect standing(tab)[0] == "Week 1 of 4" and pots_on_rack(tab) == 13
  expect standing(tab)[1].starts_with("0 points so far.")
  expect tab.is_visible("Your best is 302") and tab.is_visible("The term, 3 of 3 stars")

  drag_all(tab, pieces_for(bad, 1))
  expect fire_week(tab) == "−8"
  tab.click("Restart the term")
  tab.click("Keep playing")
  look_in_on_first_job(tab)
  expect standing(tab)[1].starts_with("−8 points so far.")
  tab.click("First firing, 3 of 3 stars")
  expect tab.stored(:local, jobs_key) == old_save
  expect tab.stored(:local, kept_key) == old_kept
}
