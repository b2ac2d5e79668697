// The stack of a job's best firing, and the button that brings it back.
import json
import test_tabs { BrowserTab, css, open_blank_tab, open_tab }
import ./driving {
  book_of, damper_label, drag_in, fire_at_once, jobs_key, kept_key, loaded, mixed, open_example,
  open_job, open_mixed, save_unheard,
}
import ./rules/jobs { jobs }
import ./rules/keeping { Keeping }
import ./rules/samples { cup_and_mug }

with test_tabs

const button = ".kept"

// The points and stars on the button that brings back the kept stack.
fn offered(tab: BrowserTab) -> Text {
  if tab.count(css(button)) == 0 { return "nothing" }
  "{tab.texts(css("{button} small"))[0]}, {tab.name_of(css("{button} .stars"))}"
}

// Fires the kiln, goes back to stacking, and returns what it earned.
fn earned(tab: BrowserTab) -> Text {
  fire_at_once(tab)
  verdict = "{tab.texts(css(".verdict h2"))[0]}, {tab.name_of(css(".verdict .stars"))}"
  tab.click("Restack")
  verdict
}

test "the best stack outlasts reloads and a worse firing, and comes back as one step of Undo" {
  set_time_limit(120s)
  tab = open_example(jobs[0])
  best = loaded(tab)
  expect offered(tab) == "nothing"
  tab.click("Fire the kiln")
  tab.reload()
  tab.click("Empty the kiln")
  tab.reload()
  drag_in(tab, "Shelf, 15 wide", 7.5, 4.5)
  drag_in(tab, "Ines's oxblood mug", 3.5, 1.0)
  drag_in(tab, "Ines's oxblood mug", 6.5, 1.0)
  drag_in(tab, "Tomas's honey mug", 10.5, 1.0)
  drag_in(tab, "Wren's turquoise bud vase", 2.0, 6.0)
  drag_in(tab, "Ines's plum cup", 7.0, 6.0)
  drag_in(tab, "Bo's bare planter", 12.0, 6.0)
  worse = loaded(tab)
  expect earned(tab) == "13 points, 0 of 3 stars"
  expect offered(tab) == "60 points, 3 of 3 stars"

  tab.click(css(button))
  expect loaded(tab) == best and best.size == 8 and tab.is_disabled(css(button))
  tab.click("Undo")
  expect loaded(tab) == worse and not tab.is_disabled(css(button))
  tab.click("Redo")
  expect loaded(tab) == best
  expect earned(tab) == "60 points, 3 of 3 stars"
}

test "on a tie, the earlier stack is the one that comes back" {
  tab = open_example(jobs[0])
  expect earned(tab) == "60 points, 3 of 3 stars"
  tab.press_in(css("#piece-3"), "left")
  expect loaded(tab).has("Ines's plum cup, 2 across and 0 up")
  expect earned(tab) == "60 points, 3 of 3 stars"
  tab.click(css(button))
  expect loaded(tab).has("Ines's plum cup, 3 across and 0 up")
}

test "the kept stack is the one with most stars, though the best points are another's" {
  set_time_limit(120s)
  tab = open_example(jobs[7])
  tab.press_in(css("#piece-12"), "delete")
  best = loaded(tab)
  expect earned(tab) == "110 points, 3 of 3 stars"
  tab.click("Undo")
  drag_in(tab, "Ines's oxblood rice bowl", 16.5, 13.5)
  expect loaded(tab).has("Ines's oxblood rice bowl, 15 across and 13 up")
  expect earned(tab) == "113 points, 2 of 3 stars"
  expect tab.is_visible("Your best is 113") and tab.is_visible("Winter market, 3 of 3 stars")
  expect offered(tab) == "110 points, 3 of 3 stars"
  tab.click(css(button))
  expect loaded(tab) == best
}

test "the technician's stack is never kept, and each job keeps its own" {
  tab = open_mixed()
  mine = loaded(tab)
  fire_at_once(tab)
  expect offered(tab) == "nothing"
  tab.click("See how the technician would stack it")
  tab.click("Skip the wait")
  tab.click("Back to my stack")
  tab.click("Empty the kiln")
  expect offered(tab) == "13 points, 0 of 3 stars"
  tab.click(css(button))
  expect loaded(tab) == mine
  tab.click("Bowl night, 0 of 3 stars")
  expect offered(tab) == "nothing"
}

test "a save from before stacks were kept opens whole, and keeps its next firing" {
  tab = open_blank_tab()
  old_save = json.fill(
    `{"job":"first-firing","plans":{"first-firing":?},"bests":{"first-firing":{"points":60,"stars":3}}}`,
    mixed,
  )

  tab.store(:local, jobs_key, old_save)
  tab.visit("/")
  expect loaded(tab).size == 7 and offered(tab) == "nothing"
  expect tab.is_visible("Your best is 60") and tab.is_visible("First firing, 3 of 3 stars")
  expect earned(tab) == "13 points, 0 of 3 stars"
  expect tab.is_visible("Your best is 60") and tab.is_visible("First firing, 3 of 3 stars")
  expect offered(tab) == "13 points, 0 of 3 stars"
}

test "bringing the stack back lets go of the piece in the hand" {
  tab = open_job("first-firing", [(1, 6, 0)])
  expect earned(tab) == "9 points, 0 of 3 stars"
  tab.click("Empty the kiln")
  tab.press_in("Ines's plum cup", "enter")
  tab.click(css(button))
  expect loaded(tab) == ["Ines's oxblood mug, 6 across and 0 up"]
}

test "the best stack comes back with its damper, in one step of Undo, and earns as much again" {
  tab = open_job("first-firing", cup_and_mug)
  tab.click("Damper open")
  expect earned(tab) == "15 points, 0 of 3 stars" and tab.is_disabled(css(button))
  tab.click("Damper closed")
  expect earned(tab) == "6 points, 0 of 3 stars" and tab.is_enabled(css(button))
  tab.click("Empty the kiln")
  tab.reload()
  expect offered(tab) == "15 points, 0 of 3 stars"

  tab.click(css(button))
  expect damper_label(tab) == "Damper closed" and loaded(tab).size == 2
  tab.click("Undo")
  expect damper_label(tab) == "Damper open" and loaded(tab).is_empty()
  tab.click("Redo")
  expect earned(tab) == "15 points, 0 of 3 stars"
}

test "a stack that was kept before kilns had dampers comes back with it open" {
  tab = open_job("first-firing", cup_and_mug)
  tab.store(:local, kept_key, `{"plans":{"first-firing":[[3,3,0],[4,10,0]]}}`)
  tab.click("Damper open")
  expect offered(tab) == "6 points, 0 of 3 stars"
  tab.click(css(button))
  expect damper_label(tab) == "Damper open"
}

fn move_cup_twice(tab: BrowserTab, key: Str) {
  tab.press_in(css("#piece-3"), key)
  tab.press(key)
}

test "two tabs that fire at once keep the better stack, whichever is lit first" {
  tab = open_example(jobs[0])
  other = open_tab("/")

  // Two steps to the left, the cup fuses to the post.
  is_best_first = each(true, false)
  if not is_best_first { move_cup_twice(tab, "left") }
  other.click("Fire the kiln")
  move_cup_twice(tab, if is_best_first { "left" } else { "right" })
  tab.click("Fire the kiln")
  for heating in [tab, other] {
    heating.click("Skip the wait")
    heating.click("Restack")
    expect offered(heating) == "60 points, 3 of 3 stars"
  }
}

// Saves what another tab would on firing the first job's example, without this one hearing it.
fn sleep_through_best_firing(tab: BrowserTab) {
  var keeping = Keeping {}
  keeping.offer(jobs[0], jobs[0].example)
  save_unheard(tab, jobs_key, book_of(jobs[0], jobs[0].example))
  save_unheard(tab, kept_key, keeping)
}

test "a tab that slept through a better firing doesn't replace its stack" {
  tab = open_mixed()
  sleep_through_best_firing(tab)
  expect earned(tab) == "13 points, 0 of 3 stars"
  tab.reload()
  expect offered(tab) == "60 points, 3 of 3 stars"
}

test "a tab that slept doesn't bring its old best back over a newer stack, and catches up" {
  tab = open_mixed()
  expect earned(tab) == "13 points, 0 of 3 stars"
  tab.click("Empty the kiln")
  sleep_through_best_firing(tab)
  tab.click(css(button))
  expect loaded(tab).size == 8 and offered(tab) == "60 points, 3 of 3 stars"
}

test "a save by a tab from before stacks were kept doesn't lose one" {
  tab = open_mixed()
  expect earned(tab) == "13 points, 0 of 3 stars"
  tab.store(:local, jobs_key, `{"job":"first-firing","plans":{},"bests":{}}`)
  tab.reload()
  expect offered(tab) == "13 points, 0 of 3 stars"
}

test "a stack is kept until the page closes, even when nothing can be saved" {
  tab = open_mixed()
  mine = loaded(tab)
  tab.set_storage_full(true)
  expect earned(tab) == "13 points, 0 of 3 stars"
  tab.click("Empty the kiln")
  tab.click(css(button))
  expect loaded(tab) == mine
}

test "a tab that slept while another job was opened keeps its firing for its own job" {
  tab = open_example(jobs[0])
  var newer = book_of(jobs[0], jobs[0].example)
  newer.turn_to(each(some(jobs[1]), none))
  save_unheard(tab, jobs_key, newer)
  tab.click("Fire the kiln")
  expect offered(tab) == "nothing" and tab.is_visible("The kiln is empty")
  tab.click("First firing, 3 of 3 stars")
  expect offered(tab) == "60 points, 3 of 3 stars"
}
