// The jobs' save, through reloads and with other tabs.
import json
import test_tabs { BrowserTab, css, open_tab, wait }
import ./driving {
  book_of, damper_label, fire_at_once, jobs_key, loaded, open_example, open_job, save_unheard,
}
import ./rules/jobs { jobs }
import ./rules/plan { empty_plan, with_damper_open }

with test_tabs

test "each job keeps its own stack, and Undo doesn't reach into another" {
  tab = open_job("first-firing", [(1, 4, 0)])
  tab.press_in(css("#piece-1"), "right")
  tab.press_in("Ines's plum cup", "enter")
  tab.click("Bowl night, 0 of 3 stars")
  expect loaded(tab).is_empty() and tab.is_disabled("Undo")
  tab.click("First firing, 0 of 3 stars")
  expect loaded(tab) == ["Ines's oxblood mug, 5 across and 0 up"]
}

test "the best firing is remembered, and a worse one doesn't replace it" {
  tab = open_example(jobs[0])
  fire_at_once(tab)
  tab.click("Restack")
  tab.press_in(css("#piece-0"), "delete")
  fire_at_once(tab)
  expect tab.texts(css(".verdict h2")) == ["24 points"]
  tab.reload()
  expect tab.is_visible("First firing, 3 of 3 stars") and tab.is_visible("Your best is 60")
}

test "a save that's damaged, or that can't stand, gives an empty kiln" {
  tab = open_job("first-firing", [(1, 4, 6)])
  expect tab.is_visible("The kiln is empty")
  tab.store(:local, jobs_key, "not JSON")
  tab.reload()
  expect tab.is_visible("The kiln is empty")
}

test "the game can still be played when nothing can be saved" {
  tab = open_job("first-firing", [(1, 4, 0)])
  tab.set_storage_full(true)
  tab.press_in(css("#piece-1"), "right")
  tab.press("right")
  expect loaded(tab) == ["Ines's oxblood mug, 6 across and 0 up"]
}

test "a move in a tab that was asleep doesn't erase a pot that was loaded meanwhile" {
  tab = open_job("first-firing", [(1, 4, 0)])
  save_unheard(tab, jobs_key, book_of(jobs[0], with_damper_open([(1, 4, 0), (2, 11, 0)])))
  tab.press_in(css("#piece-1"), "right")
  expect loaded(tab).has("Ines's oxblood mug, 11 across and 0 up") and tab.is_disabled("Undo")

  // It has caught up, so its next move counts.
  tab.press("right")
  tab.reload()
  expect loaded(tab)
    == ["Ines's oxblood mug, 5 across and 0 up", "Ines's oxblood mug, 11 across and 0 up"]
}

type Deed = move | load | unload | empty | undo | redo | fire | open_another | close_damper

fn carry_out(tab: BrowserTab, deed: Deed) {
  match deed {
    :move => tab.press_in(css("#piece-1"), "left")
    :load => {
      tab.press_in("Ines's plum cup", "enter")
      tab.press("enter")
    }
    :unload => tab.press_in(css("#piece-1"), "delete")
    :empty => tab.click("Empty the kiln")
    :undo => tab.click("Undo")
    :redo => tab.click("Redo")
    :fire => {
      tab.set_frame_rate(1)
      tab.click("Fire the kiln")
      wait(6s)
    }
    :open_another => tab.click("Open house, 0 of 3 stars")
    :close_damper => tab.click("Damper open")
  }
}

test "whatever is done in a tab that missed a save, that save's stacks and scores are kept" {
  set_time_limit(120s)
  tab = open_job("first-firing", [(1, 4, 0)])
  tab.press_in(css("#piece-1"), "right")
  tab.press("right")
  tab.click("Undo")

  var newer = JobBook()
  for job in jobs[..2] {
    newer.restack(job, empty_plan, job.example)
    newer.record(job, Score { points: 49, stars: 2, spoiled: 0 })
  }

  newer.turn_to(jobs[each(0, 1)])
  save_unheard(tab, jobs_key, newer)
  carry_out(tab, Deed.all[each(0..Deed.all.size)])

  // Only which job is open may differ.
  var saved = json.decode<JobBook>(tab.stored(:local, jobs_key) else "")
  saved.turn_to(newer.open_job())
  expect saved == newer
}

test "a move in a tab that slept while the damper was closed doesn't open it again" {
  tab = open_job("first-firing", [(1, 4, 0)])
  save_unheard(tab, jobs_key, book_of(jobs[0], Plan { placements: [(1, 4, 0)], damper: :closed }))
  tab.press_in(css("#piece-1"), "right")
  expect damper_label(tab) == "Damper closed" and tab.is_disabled("Undo")
  expect loaded(tab) == ["Ines's oxblood mug, 4 across and 0 up"]
}

test "a damper that's moved in another tab moves here, but not in a kiln that's been fired" {
  tab = open_job("first-firing", [(1, 4, 0)])
  other = open_tab("/")
  other.click("Damper open")
  expect damper_label(tab) == "Damper closed"
  fire_at_once(tab)
  other.click("Damper closed")
  expect damper_label(tab) == "Damper closed"
  tab.click("Restack")
  expect damper_label(tab) == "Damper open"
}
