// The term's save, through reloads and with other tabs.
import json
import test_tabs { BrowserTab, css, open_tab }
import ./driving {
  damper_label, drag_in, fire_at_once, fire_week, loaded, logbook_of, open_term, pots_on_rack,
  save_unheard, standing, term_key,
}
import ./rules/sample_terms { good, idle }

with test_tabs

const week_2: List<Text> = [
  "Week 2 of 4",
  "45 points so far. Passed over last week: Kenji and Tomas.",
]

test "a week is settled as it's lit, so a reload while it heats can't bring it back" {
  tab = open_term([], good[0])
  other = open_tab("/")
  tab.press_in(css("#piece-13"), "right")
  tab.press("left")
  expect not tab.is_disabled("Undo")
  tab.click("Fire the kiln")
  if each(true, false) {
    tab.reload()
  } else {
    tab.click("Skip the wait")
    tab.click("On to week 2")
  }

  tab.press("ctrl+z")
  for shown in [tab, other] {
    expect standing(shown) == week_2 and pots_on_rack(shown) == 20
    expect loaded(shown).is_empty() and shown.is_disabled("Undo")
  }
}

test "a week keeps the damper that it was lit with, and the next starts with it open" {
  tab = open_term([], good[0])
  tab.click("Damper open")
  tab.reload()
  expect fire_week(tab) == "31" and tab.is_disabled("Damper closed")
  tab.click("On to week 2")
  expect damper_label(tab) == "Damper open" and tab.is_disabled("Undo")
  tab.reload()
  expect standing(tab)[1].starts_with("31 points so far.") and pots_on_rack(tab) == 21

  tab.click("Damper open")
  tab.click("Bowl night, 0 of 3 stars")
  expect damper_label(tab) == "Damper open"
  tab.click("The term, 0 of 3 stars")
  expect damper_label(tab) == "Damper closed"
  wake_to(tab, :restart)
  expect damper_label(tab) == "Damper open"
}

test "a finished term's last kiln still shows its damper after a reload" {
  tab = open_term(good[..3], good[3])
  tab.click("Damper open")
  total = fire_week(tab)
  tab.reload()
  expect tab.is_disabled("Damper closed") and tab.texts(css(".verdict h2")) == ["{total} points"]
}

type TermDeed = move | drag | empty | undo | fire | restart | close_damper

// It's in week 1 of the good term, with a step to undo.
fn open_sleeper() -> BrowserTab {
  tab = open_term([], good[0])
  tab.press_in(css("#piece-13"), "right")
  tab.press("left")
  expect not tab.is_disabled("Undo")
  tab
}

fn wake_to(tab: BrowserTab, deed: TermDeed) {
  match deed {
    :move => tab.press_in(css("#piece-8"), "right")
    :drag => drag_in(tab, css("#piece-13"), 11.0, 8.5)
    :empty => tab.click("Empty the kiln")
    :undo => tab.click("Undo")
    :fire => tab.click("Fire the kiln")
    :close_damper => tab.click("Damper open")
    :restart => {
      tab.click("Restart the term")
      tab.click(css("dialog button", text: "Restart"))
    }
  }
}

test "a tab that slept through a firing changes nothing, and catches up" {
  set_time_limit(120s)
  tab = open_sleeper()
  newest = logbook_of(good[..1])
  save_unheard(tab, term_key, newest)
  expect standing(tab)[0] == "Week 1 of 4"
  wake_to(tab, TermDeed.all[each(0..TermDeed.all.size)])
  expect tab.stored(:local, term_key) == json.encode(newest) and standing(tab) == week_2
  expect loaded(tab).is_empty() and pots_on_rack(tab) == 20 and tab.is_disabled("Undo")
}

test "nor does one that slept through a restart, though the new term is loaded just as it was" {
  set_time_limit(120s)
  tab = open_sleeper()
  before = loaded(tab)
  var newest = json.decode<Logbook>(tab.stored(:local, term_key) else "")
  as_it_was = newest.plan()
  newest.restart(newest.bookmark())
  newest.restack(copy newest, as_it_was)
  save_unheard(tab, term_key, newest)
  wake_to(tab, each(TermDeed.move, TermDeed.fire, TermDeed.restart))
  expect tab.stored(:local, term_key) == json.encode(newest)
  expect loaded(tab) == before and tab.is_disabled("Undo")
}

test "a tab that slept while the damper was closed can't light the week on its old meter" {
  tab = open_sleeper()
  var newest = json.decode<Logbook>(tab.stored(:local, term_key) else "")
  newest.restack(copy newest, Plan { ..newest.plan(), damper: :closed })
  save_unheard(tab, term_key, newest)
  wake_to(tab, each(TermDeed.move, TermDeed.fire))
  expect tab.stored(:local, term_key) == json.encode(newest) and tab.is_enabled("Damper closed")
  expect tab.texts(css(".meter b")) == ["31"]
}

test "a tab that slept on a finished term can't wipe out the next one" {
  tab = open_term(idle)
  save_unheard(tab, term_key, logbook_of(good[..1], restarts: 1))
  tab.click("Start a new term")
  expect standing(tab) == week_2
}

test "a week's report gives way when another tab fires the next, or restarts" {
  tab = open_term([], good[0])
  other = open_tab("/")
  fire_at_once(tab)
  drag_in(other, "Kenji's plum teapot", 5.5, 0.5)
  expect tab.is_visible("On to week 2")
  fire_at_once(other)
  expect standing(tab)[0] == "Week 3 of 4"
  tab.click("Restart the term")
  tab.click(css("dialog button", text: "Restart"))
  expect standing(other)[0] == "Week 1 of 4"
}

test "a term can be played when nothing can be saved, and a damaged one starts afresh" {
  tab = open_term([], good[0])
  tab.set_storage_full(true)
  fire_at_once(tab)
  tab.click("First firing, 0 of 3 stars")
  tab.click("The term, 0 of 3 stars")
  expect standing(tab) == week_2
  tab.set_storage_full(false)
  tab.store(:local, term_key, "not JSON")
  tab.reload()
  expect standing(tab)[0] == "Week 1 of 4" and pots_on_rack(tab) == 13
}

test "playing the job that lends a week its kiln leaves the term as it was" {
  tab = open_term([], good[0])
  (pieces, saved) = (loaded(tab), tab.stored(:local, term_key))
  tab.click("Bowl night, 0 of 3 stars")
  expect loaded(tab).is_empty()
  drag_in(tab, "Bo's bare soup bowl", 7.5, 0.5)
  fire_at_once(tab)
  tab.click("The term, 0 of 3 stars")
  expect loaded(tab) == pieces and tab.stored(:local, term_key) == saved and tab.is_disabled("Undo")
}
