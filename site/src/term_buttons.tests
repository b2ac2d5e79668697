import test_tabs { css, open_tab, role }
import ./driving { loaded, open_term, pots_on_rack, standing }
import ./rules/sample_terms { bad, good, idle }

with test_tabs

test "an unfinished term restarts only after a yes, and Undo can't bring its stack back" {
  tab = open_term(bad[..1], bad[1])
  tab.press_in(css(".piece"), "right")
  tab.click("Restart the term")
  if each(true, false) { tab.click("Keep playing") } else { tab.press("escape") }
  expect standing(tab)[1].starts_with("−8 points so far.") and loaded(tab).size == 1

  tab.click("Restart the term")
  tab.click(css("dialog button", text: "Restart"))
  expect standing(tab)[0] == "Week 1 of 4" and pots_on_rack(tab) == 13
  expect loaded(tab).is_empty() and tab.is_disabled("Undo")
}

test "a term can be restarted while its kiln heats, or once it's open" {
  tab = open_term([], good[0])
  tab.click("Fire the kiln")
  if each(true, false) { tab.click("Skip the wait") }
  tab.click("Restart the term")
  tab.click(css("dialog button", text: "Restart"))
  expect standing(tab)[0] == "Week 1 of 4" and tab.is_visible("The kiln is empty")
}

test "a finished term restarts without a question, and stays as the best" {
  tab = open_term(idle)
  tab.click("Start a new term")
  expect not tab.is_visible(role(:dialog)) and pots_on_rack(tab) == 13
  expect standing(tab)[0] == "Week 1 of 4" and tab.is_visible("Your best is −131")
}

test "a yes doesn't restart a term that another tab has moved on since the question" {
  tab = open_term([], good[0])
  other = open_tab("/")
  tab.click("Restart the term")
  other.click("Fire the kiln")
  tab.click(css("dialog button", text: "Restart"))
  expect standing(tab)[1].starts_with("45 points so far.")
}
