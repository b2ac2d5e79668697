import test_tabs { BrowserTab, css, open_blank_tab, open_tab, wait }
import ./driving {
  damper_label, drag_in, fire_at_once, loaded, logbook_of, open_job, open_mixed, open_term,
  pots_on_rack, standing, storage_key, term_key,
}
import ./rules/parts { Part }
import ./rules/sample_terms { Layout, bad, good, idle, played, stack_in }
import ./words

with test_tabs

test "each job keeps its own stack, and Undo doesn't reach into another" {
  tab = open_job("first-firing", [(1, 4, 0)])
  tab.press_in(css("#piece-1"), "right")
  tab.press_in("Ines's plum cup", "enter")
  tab.click("Bowl night, 0 of 3 stars")
  expect loaded(tab).is_empty() and tab.is_disabled("Undo")
  tab.click("First firing, 0 of 3 stars")
  expect loaded(tab) == ["Ines's oxblood mug, 5 across and 0 up"]
}

test "the best firing is remembered, and a worse one doesn't replace it" {
  tab = open_job("first-firing", jobs[0].example)
  fire_at_once(tab)
  tab.click("Restack")
  tab.press_in(css("#piece-0"), "delete")
  fire_at_once(tab)
  expect tab.texts(css(".verdict h2")) == ["24 points"]
  tab.reload()
  expect tab.is_visible("First firing, 3 of 3 stars") and tab.is_visible("Your best is 60")
}

test "a star leads on to the next job, unless it was the last" {
  tab = open_job("first-firing", jobs[0].example)
  fire_at_once(tab)
  tab.click("Next firing")
  expect tab.texts(css("h2")) == ["Bowl night"]

  last = open_job("winter-market", jobs[7].example)
  fire_at_once(last)
  expect last.texts(css(".verdict h2")) == ["119 points"] and not last.is_visible("Next firing")
}

test "the technician's stack earns the player nothing, and leaves theirs alone" {
  tab = open_mixed()
  before = loaded(tab)
  fire_at_once(tab)
  tab.click("See how the technician would stack it")
  tab.click("Skip the wait")
  expect tab.texts(css(".verdict h2")) == ["60 points"]
  tab.click("Back to my stack")
  expect loaded(tab) == before
  expect tab.is_visible("First firing, 0 of 3 stars") and tab.is_visible("Your best is 13")
}

test "leaving in the middle of a firing gives no stars to the other job" {
  tab = open_job("first-firing", jobs[0].example)
  tab.click("Fire the kiln")
  tab.click("Bowl night, 0 of 3 stars")
  wait(5s)
  expect tab.is_visible("Bowl night, 0 of 3 stars") and tab.is_visible("The kiln is empty")
}

test "a save that's damaged, or that can't stand, gives an empty kiln" {
  tab = open_job("first-firing", [(1, 4, 6)])
  expect tab.is_visible("The kiln is empty")
  tab.store(:local, storage_key, "not JSON")
  tab.reload()
  expect tab.is_visible("The kiln is empty")
}

test "the game can still be played when nothing can be saved" {
  tab = open_job("first-firing", [(1, 4, 0)])
  tab.set_storage_full(true)
  tab.press_in(css("#piece-1"), "right")
  tab.press("right")
  expect loaded(tab) == ["Ines's oxblood mug, 6 across and 0 up"]
}

// A tab that's frozen, or in the browser's back/forward cache, doesn't hear what another saves.
test "a move in a tab that was asleep doesn't erase a pot that was loaded meanwhile" {
  tab = open_job("first-firing", [(1, 4, 0)])
  newer = `{"job":"first-firing","plans":{"first-firing":[[1,4,0],[2,11,0]]}}`
  tab.store(:local, storage_key, newer, is_heard: false)
  tab.press_in(css("#piece-1"), "right")
  expect loaded(tab).has("Ines's oxblood mug, 11 across and 0 up") and tab.is_disabled("Undo")

  // It has caught up, so its next move counts.
  tab.press("right")
  tab.reload()
  expect loaded(tab)
    == ["Ines's oxblood mug, 5 across and 0 up", "Ines's oxblood mug, 11 across and 0 up"]
}

type Deed = move | load | unload | empty | undo | redo | fire | open_another | close_damper

fn carry_out(tab: BrowserTab, deed: Deed) {
  match deed {
    :move => tab.press_in(css("#piece-1"), "left")
    :load => {
      tab.press_in("Ines's plum cup", "enter")
      tab.press("enter")
    }
    :unload => tab.press_in(css("#piece-1"), "delete")
    :empty => tab.click("Empty the kiln")
    :undo => tab.click("Undo")
    :redo => tab.click("Redo")
    :fire => {
      tab.set_frame_rate(1)
      tab.click("Fire the kiln")
      wait(6s)
    }
    :open_another => tab.click("Open house, 0 of 3 stars")
    :close_damper => tab.click("Damper open")
  }
}

test "whatever is done in a tab that missed a save, that save's stacks and scores are kept" {
  set_time_limit(120s)
  tab = open_job("first-firing", [(1, 4, 0)])
  tab.press_in(css("#piece-1"), "right")
  tab.press("right")
  tab.click("Undo")

  newer = Saved {
    job: each("first-firing", "bowl-night"),
    plans: Map.of(jobs[..2], job => (job.name, job.example)),
    bests: Map.of(jobs[..2], job => (job.name, Best { points: 49, stars: 2 })),
  }

  tab.store(:local, storage_key, json.encode(newer), is_heard: false)
  carry_out(tab, Deed.all[each(0..Deed.all.size)])
  saved = json.decode<Saved>(tab.stored(:local, storage_key) else "")
  expect saved.plans == newer.plans and saved.bests == newer.bests
  expect saved.damper_for("first-firing") == :open
}

test "a move in a tab that slept while the damper was closed doesn't open it again" {
  tab = open_job("first-firing", [(1, 4, 0)])
  newer = `{"plans":{"first-firing":[[1,4,0]]},"dampers":{"first-firing":"closed"}}`
  tab.store(:local, storage_key, newer, is_heard: false)
  tab.press_in(css("#piece-1"), "right")
  expect damper_label(tab) == "Damper closed" and tab.is_disabled("Undo")
  expect loaded(tab) == ["Ines's oxblood mug, 4 across and 0 up"]
}

test "a damper that's moved in another tab moves here, but not in a kiln that's been fired" {
  tab = open_job("first-firing", [(1, 4, 0)])
  other = open_tab("/")
  other.click("Damper open")
  expect damper_label(tab) == "Damper closed"
  fire_at_once(tab)
  other.click("Damper closed")
  expect damper_label(tab) == "Damper closed"
  tab.click("Restack")
  expect damper_label(tab) == "Damper open"
}

const week_2: List<Text> = [
  "Week 2 of 4",
  "45 points so far. Passed over last week: Kenji and Tomas.",
]

test "a week is settled as it's lit, so a reload while it heats can't bring it back" {
  tab = open_term([], good[0])
  other = open_tab("/")
  tab.press_in(css("#piece-13"), "right")
  tab.press("left")
  expect not tab.is_disabled("Undo")
  tab.click("Fire the kiln")
  if each(true, false) {
    tab.reload()
  } else {
    tab.click("Skip the wait")
    tab.click("On to week 2")
  }

  tab.press("ctrl+z")
  for shown in [tab, other] {
    expect standing(shown) == week_2 and pots_on_rack(shown) == 20
    expect loaded(shown).is_empty() and shown.is_disabled("Undo")
  }
}

test "a week keeps the damper that it was lit with, and the next starts with it open" {
  tab = open_term([], good[0])
  tab.click("Damper open")
  tab.reload()
  expect fire_week(tab) == "31" and tab.is_disabled("Damper closed")
  tab.click("On to week 2")
  expect damper_label(tab) == "Damper open" and tab.is_disabled("Undo")
  tab.reload()
  expect standing(tab)[1].starts_with("31 points so far.") and pots_on_rack(tab) == 21

  tab.click("Damper open")
  tab.click("Bowl night, 0 of 3 stars")
  expect damper_label(tab) == "Damper open"
  tab.click("The term, 0 of 3 stars")
  expect damper_label(tab) == "Damper closed"
  wake_to(tab, :restart)
  expect damper_label(tab) == "Damper open"
}

test "a finished term's last kiln still shows its damper after a reload" {
  tab = open_term(good[..3], good[3])
  tab.click("Damper open")
  total = fire_week(tab)
  tab.reload()
  expect tab.is_disabled("Damper closed") and tab.texts(css(".verdict h2")) == ["{total} points"]
}

type TermDeed = move | drag | empty | undo | fire | restart | close_damper

// It's in week 1 of the good term, with a step to undo.
fn open_sleeper() -> BrowserTab {
  tab = open_term([], good[0])
  tab.press_in(css("#piece-13"), "right")
  tab.press("left")
  expect not tab.is_disabled("Undo")
  tab
}

fn wake_to(tab: BrowserTab, deed: TermDeed) {
  match deed {
    :move => tab.press_in(css("#piece-8"), "right")
    :drag => drag_in(tab, css("#piece-13"), 11.0, 8.5)
    :empty => tab.click("Empty the kiln")
    :undo => tab.click("Undo")
    :fire => tab.click("Fire the kiln")
    :close_damper => tab.click("Damper open")
    :restart => {
      tab.click("Restart the term")
      tab.click(css("dialog button", text: "Restart"))
    }
  }
}

test "a tab that slept through a firing changes nothing, and catches up" {
  set_time_limit(120s)
  tab = open_sleeper()
  newest = json.encode(logbook_of(good[..1]))
  tab.store(:local, term_key, newest, is_heard: false)
  expect standing(tab)[0] == "Week 1 of 4"
  wake_to(tab, TermDeed.all[each(0..TermDeed.all.size)])
  expect tab.stored(:local, term_key) == newest and standing(tab) == week_2
  expect loaded(tab).is_empty() and pots_on_rack(tab) == 20 and tab.is_disabled("Undo")
}

test "nor does one that slept through a restart, though the new term is loaded just as it was" {
  set_time_limit(120s)
  tab = open_sleeper()
  before = loaded(tab)
  saved = json.decode<Logbook>(tab.stored(:local, term_key) else "")
  newest = json.encode(Logbook { ..saved, restarts: 1 })
  tab.store(:local, term_key, newest, is_heard: false)
  wake_to(tab, each(TermDeed.move, TermDeed.fire, TermDeed.restart))
  expect tab.stored(:local, term_key) == newest
  expect loaded(tab) == before and tab.is_disabled("Undo")
}

test "a tab that slept while the damper was closed can't light the week on its old meter" {
  tab = open_sleeper()
  saved = json.decode<Logbook>(tab.stored(:local, term_key) else "")
  newest = json.encode(Logbook { ..saved, damper: :closed })
  tab.store(:local, term_key, newest, is_heard: false)
  wake_to(tab, each(TermDeed.move, TermDeed.fire))
  expect tab.stored(:local, term_key) == newest and tab.is_enabled("Damper closed")
  expect tab.texts(css(".meter b")) == ["31"]
}

test "a tab that slept on a finished term can't wipe out the next one" {
  tab = open_term(idle)
  tab.store(
    :local,
    term_key,
    json.encode(Logbook { ..logbook_of(good[..1]), restarts: 1 }),
    is_heard: false,
  )
  tab.click("Start a new term")
  expect standing(tab) == week_2
}

test "a week's report gives way when another tab fires the next, or restarts" {
  tab = open_term([], good[0])
  other = open_tab("/")
  fire_at_once(tab)
  drag_in(other, "Kenji's plum teapot", 5.5, 0.5)
  expect tab.is_visible("On to week 2")
  fire_at_once(other)
  expect standing(tab)[0] == "Week 3 of 4"
  tab.click("Restart the term")
  tab.click(css("dialog button", text: "Restart"))
  expect standing(other)[0] == "Week 1 of 4"
}

test "a term can be played when nothing can be saved, and a damaged one starts afresh" {
  tab = open_term([], good[0])
  tab.set_storage_full(true)
  fire_at_once(tab)
  tab.click("First firing, 0 of 3 stars")
  tab.click("The term, 0 of 3 stars")
  expect standing(tab) == week_2
  tab.set_storage_full(false)
  tab.store(:local, term_key, "not JSON")
  tab.reload()
  expect standing(tab)[0] == "Week 1 of 4" and pots_on_rack(tab) == 13
}

fn pieces_for(weeks: [Layout], week: Int) -> List<Part> {
  stack_in(played(weeks[..week - 1]), weeks[week - 1]).pieces()
}

fn drag_all(tab: BrowserTab, pieces: [Part]) {
  for piece in pieces {
    middle = F64(piece.left + piece.right()) / 2.0
    drag_in(tab, words.title_of(piece), middle, F64(piece.bottom) + 0.5)
  }
}

// Returns the total, which the meter has to have foretold.
fn fire_week(tab: BrowserTab) -> Text {
  foretold = tab.texts(css(".meter b"))[0]
  fire_at_once(tab)
  expect tab.texts(css(".verdict h2")) == ["{foretold} points"]
  foretold
}

fn look_in_on_first_job(tab: BrowserTab) {
  tab.click("First firing, 3 of 3 stars")
  expect loaded(tab).size == 8 and tab.is_visible("Your best is 60")
  expect tab.texts(css(".kept small")) == ["60 points"] and tab.is_disabled(css(".kept"))
  tab.click(css("nav .term"))
}

test "a whole term is played by mouse beside an older save, which stays as it was" {
  set_time_limit(300s)
  tab = open_blank_tab()
  plans = "\"plans\":\{\"first-firing\":{json.encode(jobs[0].example)}}"
  bests = `"bests":{"first-firing":{"points":60,"stars":3}}`
  (old_save, old_kept) = ("\{\"job\":\"first-firing\",{plans},{bests}}", "\{{plans}}")
  tab.store(:local, storage_key, old_save)
  tab.store(:local, "stacking-the-kiln-kept", old_kept)
  tab.visit("/")
  look_in_on_first_job(tab)

  var totals = List<Text>()
  for week in 1..=4 {
    pieces = pieces_for(good, week)
    drag_all(tab, pieces[..7])
    if week == 3 {
      left = (standing(tab), loaded(tab))
      look_in_on_first_job(tab)
      tab.reload()
      expect (standing(tab), loaded(tab)) == left and left.1.size == 7
    }

    drag_all(tab, pieces[7..])
    totals.push(fire_week(tab))
    if week < 4 { tab.click("On to week {week + 1}") }
  }

  expect totals == ["45", "126", "209", "302"]
  tab.click("Start a new term")
  expect standing(tab)[0] == "Week 1 of 4" and pots_on_rack(tab) == 13
  expect standing(tab)[1].starts_with("0 points so far.")
  expect tab.is_visible("Your best is 302") and tab.is_visible("The term, 3 of 3 stars")

  drag_all(tab, pieces_for(bad, 1))
  expect fire_week(tab) == "−8"
  tab.click("Restart the term")
  tab.click("Keep playing")
  look_in_on_first_job(tab)
  expect standing(tab)[1].starts_with("−8 points so far.")
  tab.click("First firing, 3 of 3 stars")
  expect tab.stored(:local, storage_key) == old_save
  expect tab.stored(:local, "stacking-the-kiln-kept") == old_kept
}

test "playing the job that lends a week its kiln leaves the term as it was" {
  tab = open_term([], good[0])
  (pieces, saved) = (loaded(tab), tab.stored(:local, term_key))
  tab.click("Bowl night, 0 of 3 stars")
  expect loaded(tab).is_empty()
  drag_in(tab, "Bo's bare soup bowl", 7.5, 0.5)
  fire_at_once(tab)
  tab.click("The term, 0 of 3 stars")
  expect loaded(tab) == pieces and tab.stored(:local, term_key) == saved and tab.is_disabled("Undo")
}
