import test_tabs { BrowserTab, css, wait }
import ./driving { fire_at_once, loaded, open_job, open_mixed, storage_key }

with test_tabs

test "each job keeps its own stack, and Undo doesn't reach into another" {
  tab = open_job("first-firing", [(1, 4, 0)])
  tab.press_in(css("#piece-1"), "right")
  tab.press_in("Ines's plum cup", "enter")
  tab.click("Bowl night, 0 of 3 stars")
  expect loaded(tab).is_empty() and tab.is_disabled("Undo")
  tab.click("First firing, 0 of 3 stars")
  expect loaded(tab) == ["Ines's oxblood mug, 5 across and 0 up"]
}

test "the best firing is remembered, and a worse one doesn't replace it" {
  tab = open_job("first-firing", jobs[0].example)
  fire_at_once(tab)
  tab.click("Restack")
  tab.press_in(css("#piece-0"), "delete")
  fire_at_once(tab)
  expect tab.texts(css(".verdict h2")) == ["24 points"]
  tab.reload()
  expect tab.is_visible("First firing, 3 of 3 stars") and tab.is_visible("Your best is 60")
}

test "a star leads on to the next job, unless it was the last" {
  tab = open_job("first-firing", jobs[0].example)
  fire_at_once(tab)
  tab.click("Next firing")
  expect tab.texts(css("h2")) == ["Bowl night"]

  last = open_job("winter-market", jobs[7].example)
  fire_at_once(last)
  expect last.texts(css(".verdict h2")) == ["119 points"] and not last.is_visible("Next firing")
}

test "the technician's stack earns the player nothing, and leaves theirs alone" {
  tab = open_mixed()
  before = loaded(tab)
  fire_at_once(tab)
  tab.click("See how the technician would stack it")
  tab.click("Skip the wait")
  expect tab.texts(css(".verdict h2")) == ["60 points"]
  tab.click("Back to my stack")
  expect loaded(tab) == before
  expect tab.is_visible("First firing, 0 of 3 stars") and tab.is_visible("Your best is 13")
}

test "leaving in the middle of a firing gives no stars to the other job" {
  tab = open_job("first-firing", jobs[0].example)
  tab.click("Fire the kiln")
  tab.click("Bowl night, 0 of 3 stars")
  wait(5s)
  expect tab.is_visible("Bowl night, 0 of 3 stars") and tab.is_visible("The kiln is empty")
}

test "a save that's damaged, or that can't stand, gives an empty kiln" {
  tab = open_job("first-firing", [(1, 4, 6)])
  expect tab.is_visible("The kiln is empty")
  tab.store(:local, storage_key, "not JSON")
  tab.reload()
  expect tab.is_visible("The kiln is empty")
}

test "the game can still be played when nothing can be saved" {
  tab = open_job("first-firing", [(1, 4, 0)])
  tab.set_storage_full(true)
  tab.press_in(css("#piece-1"), "right")
  tab.press("right")
  expect loaded(tab) == ["Ines's oxblood mug, 6 across and 0 up"]
}

// A tab that's frozen, or in the browser's back/forward cache, doesn't hear what another saves.
test "a move in a tab that was asleep doesn't erase a pot that was loaded meanwhile" {
  tab = open_job("first-firing", [(1, 4, 0)])
  newer = `{"job":"first-firing","plans":{"first-firing":[[1,4,0],[2,11,0]]}}`
  tab.store(:local, storage_key, newer, is_heard: false)
  tab.press_in(css("#piece-1"), "right")
  expect loaded(tab).has("Ines's oxblood mug, 11 across and 0 up") and tab.is_disabled("Undo")

  // It has caught up, so its next move counts.
  tab.press("right")
  tab.reload()
  expect loaded(tab)
    == ["Ines's oxblood mug, 5 across and 0 up", "Ines's oxblood mug, 11 across and 0 up"]
}

type Deed = move | load | unload | empty | undo | redo | fire | open_another

fn carry_out(tab: BrowserTab, deed: Deed) {
  match deed {
    :move => tab.press_in(css("#piece-1"), "left")
    :load => {
      tab.press_in("Ines's plum cup", "enter")
      tab.press("enter")
    }
    :unload => tab.press_in(css("#piece-1"), "delete")
    :empty => tab.click("Empty the kiln")
    :undo => tab.click("Undo")
    :redo => tab.click("Redo")
    :fire => {
      tab.set_frame_rate(1)
      tab.click("Fire the kiln")
      wait(6s)
    }
    :open_another => tab.click("Open house, 0 of 3 stars")
  }
}

test "whatever is done in a tab that missed a save, that save's stacks and scores are kept" {
  set_time_limit(120s)
  tab = open_job("first-firing", [(1, 4, 0)])
  tab.press_in(css("#piece-1"), "right")
  tab.press("right")
  tab.click("Undo")

  newer = Saved {
    job: each("first-firing", "bowl-night"),
    plans: Map.of(jobs[..2], job => (job.name, job.example)),
    bests: Map.of(jobs[..2], job => (job.name, Best { points: 49, stars: 2 })),
  }

  tab.store(:local, storage_key, json.encode(newer), is_heard: false)
  carry_out(tab, Deed.all[each(0..Deed.all.size)])
  saved = json.decode<Saved>(tab.stored(:local, storage_key) else "")
  expect saved.plans == newer.plans and saved.bests == newer.bests
}
