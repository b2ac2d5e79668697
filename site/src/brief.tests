import test_tabs { css, open_tab }
import ./driving { drag_in, fire_at_once, loaded, open_term, pots_on_rack, standing }
import ./rules/sample_terms { Layout, good, idle }

with test_tabs

test "the term is open from the start, and a week's work carries over to the next" {
  tab = open_tab("/")
  tab.click("The term, 0 of 3 stars")
  expect standing(tab)[0] == "Week 1 of 4" and pots_on_rack(tab) == 13
  expect tab.is_visible("The little kiln") and tab.is_disabled("Fire the kiln")
  drag_in(tab, "Ines's oxblood mug", 7.5, 1.0)
  fire_at_once(tab)
  expect tab.texts(css(".verdict > *")) == ["4 points", "That's the term's total after week 1."]
  expect tab.texts(css(".controls button")) == ["On to week 2"]

  tab.click("On to week 2")
  expect standing(tab)
    == ["Week 2 of 4", "4 points so far. Passed over last week: Bo, Kenji, Noor, Tomas and Wren."]
  expect tab.is_visible("The gas kiln") and loaded(tab).is_empty() and pots_on_rack(tab) == 23
  expect tab.is_disabled("Undo") and tab.count(css(".kept")) == 0
}

test "the brief says when nobody was passed over, and has no best until a term is over" {
  tab = open_term(good[..3])
  expect standing(tab) == ["Week 4 of 4", "209 points so far. Nobody was passed over last week."]
  expect pots_on_rack(tab) == 19
}

test "a term's stars show only once its last kiln is open, and that outlasts a reload" {
  tab = open_term(good[..3], good[3])
  tab.click("Fire the kiln")
  expect tab.is_visible("The term, 0 of 3 stars")
  tab.click("Skip the wait")
  for _ in 0..2 {
    expect tab.is_visible("The term, 3 of 3 stars") and tab.count(css(".fired")) == 9
    expect tab.texts(css(".verdict > *"))
      == ["302 points", "The term is over. The studio couldn't ask for more.", "Your best is 302"]
    expect tab.count(css(".controls button")) == 0
    tab.reload()
  }
}

test "a total can be negative" {
  expect open_term(idle).texts(css(".verdict > *"))
    == ["−131 points", "The term is over. The next star takes 150 points.", "Your best is −131"]
}

test "a total of one point, or of minus one, is in the singular" {
  (loading, total, names): (Layout, Text, Text) = each(
    ([("honey mug", 1, 0)], "−1 point", "Bo, Ines, Kenji, Noor and Wren"),
    ([("honey mug", 1, 0), ("bare rice bowl", 8, 0)], "1 point", "Bo, Ines, Kenji and Wren"),
  )

  tab = open_term([], loading)
  fire_at_once(tab)
  expect tab.texts(css(".verdict h2")) == [total]
  tab.click("On to week 2")
  expect standing(tab)[1] == "{total} so far. Passed over last week: {names}."
}

test "a week can be loaded, fired and left by the keys alone" {
  tab = open_term()
  tab.press_in("Ines's oxblood mug", "enter")
  tab.press("enter")
  tab.press_in("Fire the kiln", "enter")
  expect tab.is_focused("Skip the wait")
  tab.press("enter")
  expect tab.is_focused("On to week 2")
  tab.press("enter")
  tab.press_in("Kenji's plum teapot", "enter")
  tab.press("enter")
  expect standing(tab)[0] == "Week 2 of 4" and loaded(tab).size == 1
  tab.press("ctrl+z")
  expect loaded(tab).is_empty() and tab.is_disabled("Undo")
}
