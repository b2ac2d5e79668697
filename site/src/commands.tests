import random
import test_tabs { css, open_tab, role }
import ./driving { loaded, open_example, open_job, point }
import ./rules/aiming { step }
import ./rules/jobs { jobs }
import ./rules/moves { put, remove }
import ./rules/stack { Stack }
import ./words

with test_tabs

const mug = "Ines's oxblood mug"

test "the kiln can be loaded, rearranged and unloaded by the keys alone" {
  tab = open_job("first-firing")
  tab.press_in("Shelf, 15 wide", "enter")
  tab.press("up")
  tab.press("enter")
  tab.press_in(mug, "enter")
  tab.press("right")
  tab.press("enter")
  expect loaded(tab) == ["Shelf, 15 wide, 0 across and 5 up", "{mug}, 2 across and 0 up"]

  tab.press_in(css("#piece-1"), "up")
  tab.press_in(css("#piece-0"), "down")
  expect loaded(tab) == ["Shelf, 15 wide, 0 across and 4 up", "{mug}, 2 across and 5 up"]
  tab.press("delete")
  expect loaded(tab).is_empty()
}

test "the inspector's buttons place a pot, move it and take it out" {
  tab = open_job("first-firing")
  tab.click(mug)
  tab.click("Move right")
  tab.click("Put it here")
  tab.click("Move left")
  expect tab.has_text(role(:status), "There's no room for it further left.")
  tab.click("Move right")
  expect loaded(tab) == ["{mug}, 1 across and 0 up"]
  tab.click("Back to the rack")
  expect loaded(tab).is_empty()
}

test "Escape puts back a pot that was picked up, and there's then nothing to undo" {
  tab = open_job("first-firing")
  tab.press_in(mug, "enter")
  expect loaded(tab).size == 1
  tab.press("escape")
  expect loaded(tab).is_empty() and tab.is_disabled("Undo")
}

test "Escape gives up a drag, and letting go afterward does nothing" {
  tab = open_job("first-firing")
  tab.hover(mug)
  tab.pointer_down()
  point(tab, 7.5, 1.0)
  tab.press("escape")
  point(tab, 8.5, 1.0)
  tab.pointer_up()
  expect loaded(tab).is_empty() and tab.attribute(mug, "aria-pressed") == "false"
}

test "a drag that ends where it began isn't a step to undo" {
  tab = open_job("first-firing", [(1, 4, 0), (2, 9, 0)])
  point(tab, 5.5, 1.5)
  tab.pointer_down()
  point(tab, 2.5, 1.5)
  point(tab, 5.5, 1.5)
  tab.pointer_up()
  expect tab.is_disabled("Undo")
}

test "emptying the kiln can be undone and redone" {
  tab = open_job("first-firing", [(0, 0, 4), (1, 4, 5)])
  before = loaded(tab)
  tab.click("Empty the kiln")
  expect loaded(tab).is_empty()
  tab.press("ctrl+z")
  expect loaded(tab) == before and tab.is_disabled("Undo")
  tab.click("Redo")
  expect loaded(tab).is_empty() and tab.is_disabled("Redo")
}

test "a change in another tab shows here, and can't be undone from here" {
  tab = open_job("first-firing", [(1, 4, 0)])
  tab.press_in(css("#piece-1"), "right")
  other = open_tab("/")
  other.press_in(css("#piece-1"), "right")
  expect loaded(tab) == ["{mug}, 6 across and 0 up"] and tab.is_disabled("Undo")
}

test "the heat can be hidden, but contacts are still marked" {
  tab = open_job("first-firing", [(1, 0, 0)])
  expect tab.count(css(".heat-map, .heat-badge")) == 2
  tab.press("h")
  expect tab.count(css(".heat-map, .heat-badge")) == 0 and tab.count(css(".warning-mark")) == 1
}

test "after Undo, Enter picks the piece that still has the focus, and the arrows move it again" {
  tab = open_job("first-firing", [(1, 4, 0)])
  tab.press_in(css("#piece-1"), "right")
  tab.press("ctrl+z")
  tab.press("enter")
  tab.press("left")
  expect loaded(tab) == ["{mug}, 3 across and 0 up"]
}

test "however the selection is dropped, a button's keys select the piece that has the focus" {
  tab = open_job("first-firing", [(0, 0, 4), (1, 4, 0)])
  (id, title) = each((0, "Shelf, 15 wide"), (1, "{mug} needs 1280–1339° (cone 10)"))
  key = each("enter", "space")
  tab.press_in(css("#piece-{id}"), "up")
  for dropping in ["ctrl+z", "ctrl+shift+z", "escape"] {
    tab.press(dropping)
    expect tab.texts(css(".facts h3")) == ["Nothing is selected"]
    tab.press(key)
    expect tab.texts(css(".facts h3")) == [title]
  }
}

type Keystroke = arrow(id: Int, direction: Direction) | delete(id: Int) | undo | redo

// A page test is slow to start, so one long session covers more than many short, generated ones.
fn keystrokes(seed: u64) -> List<Keystroke> {
  var rng = random.new(seed), keys = List<Keystroke>()
  for _ in 0..60 {
    (id, direction) = (rng.below(19), Direction.all[rng.below(4)])
    keys.push(match rng.below(10) {
      0 => :delete(id)
      1 | 2 => :undo
      3 => :redo
      else => :arrow(id, direction)
    })
  }

  keys
}

const bowl_night = jobs[1]

fn labels(stack: Stack) -> List<Text> {
  stack.pieces()
    .sorted_by(piece => piece.id)
    .map(piece => "{words.title_of(piece)}, {piece.left} across and {piece.bottom} up")
}

test "the page follows the rules and a plain list of undo steps, key by key" {
  set_time_limit(120s)
  tab = open_example(bowl_night)
  var stacks: List<Stack> = [bowl_night.example_stack()], at = 0
  for keystroke in keystrokes(each(1, 2)) {
    var changed: Stack? = none
    match keystroke {
      :arrow(id, direction) => {
        piece = stacks[at].piece(id) else continue
        tab.focus("Show the heat")
        tab.press_in(css("#piece-{id}"), direction.name)
        if step(stacks[at], piece, direction) is some(moved) { changed = put(stacks[at], moved) }
      }
      :delete(id) => {
        if stacks[at].piece(id) is none { continue }
        tab.focus("Show the heat")
        tab.press_in(css("#piece-{id}"), "delete")
        changed = remove(stacks[at], id)
      }
      :undo => {
        tab.press_in("Show the heat", "ctrl+z")
        at = max(at - 1, 0)
      }
      :redo => {
        tab.press_in("Show the heat", "ctrl+shift+z")
        at = min(at + 1, stacks.size - 1)
      }
    }

    if changed is some(stack) {
      at += 1
      stacks.truncate(at)
      stacks.push(stack)
    }

    expect loaded(tab) == labels(stacks[at])
    expect tab.count(css(".stocked.is-gone")) == stacks[at].pieces().size
  }

  tab.reload()
  expect loaded(tab) == labels(stacks[at])
}
