// Plays the real jobs through the same calls as the page. Random places seldom fit, so each move
// here is aimed as a player's is, which builds nests and shelves on shelves.
import ./aiming { Direction, first_place, landing, step }
import ./job { Job }
import ./jobs { jobs }
import ./moves { fits, put, remove }
import ./parts { Part }
import ./plan { plan_of }
import ./samples { JobNumber }
import ./stack { Stack }

type Pick = Int where 0 <= it <= 35
type Aim = Int where -2 <= it <= 27
type Gesture = drop(Pick, left: Aim, row: Aim) | nudge(Pick, Direction) | unload(Pick)
type Gestures = List<Gesture> where it.size <= 12

fn played(job: Job, gestures: [Gesture]) -> Stack {
  stock = job.work.stock()
  var stack = job.example_stack()
  for gesture in gestures {
    match gesture {
      :drop(pick, left, row) => {
        stack = put(stack, landing(stack, stock[pick % stock.size], left, row)) catch _ { continue }
      }
      :nudge(pick, direction) => {
        piece = stack.piece(pick % stock.size) else continue
        moved = step(stack, piece, direction) else continue
        stack = put(stack, moved) catch _ { panic("a step led to a place that doesn't fit") }
      }
      :unload(pick) => stack = remove(stack, pick % stock.size)
    }
  }

  stack
}

fn places_that_fit(stack: Stack, piece: Part) -> List<Part> {
  var found = List<Part>()
  for bottom in 0..stack.kiln.height {
    for left in 0..stack.kiln.width {
      if fits(stack, piece.at(left, bottom)) { found.push(piece.at(left, bottom)) }
    }
  }

  found
}

test "a stack that's been played comes back from its plan, posts and all" (
  number: JobNumber,
  gestures: Gestures,
) {
  set_time_limit(120s)
  job = jobs[number]
  stack = played(job, gestures)
  expect job.work.stack_from(plan_of(stack)) == stack
  expect job.work.waiting(stack).size + stack.pieces().size == job.work.stock().size
}

test "the player is told that there's no room only if no square would do" (
  number: JobNumber,
  gestures: Gestures,
  pick: Pick,
) {
  set_time_limit(120s)
  job = jobs[number]
  stack = played(job, gestures)
  waiting = job.work.waiting(stack)
  if waiting.is_empty() { return }
  piece = waiting[pick % waiting.size]
  expect (first_place(stack, piece) is none) == places_that_fit(stack, piece).is_empty()
}

fn places_by_keys(stack: Stack, piece: Part) -> List<Part> {
  var found: List<Part> = [first_place(stack, piece) else return []], at = 0
  while at < found.size {
    for direction in Direction.all {
      if step(stack, found[at], direction) is some(next) and not found.has(next) {
        found.push(next)
      }
    }

    at += 1
  }

  found
}

test "the keys can take every shelf, and any pot, to each place where it fits" (
  number: JobNumber,
  gestures: Gestures,
  pick: Pick,
) {
  set_time_limit(120s)
  job = jobs[number]
  (stack, stock) = (played(job, gestures), job.work.stock())
  for piece in stock[..job.work.shelves.size] + [stock[pick % stock.size]] {
    reached = places_by_keys(stack, piece)
    expect places_that_fit(stack, piece).filter(place => not reached.has(place)).is_empty()
  }
}

fn foot_of(stack: Stack, piece: Part) -> Int {
  outer = stack.parts.first_where(part => piece.nests_in(part)) else return piece.bottom
  foot_of(stack, outer)
}

test "a step goes the way that was asked, counting a nested bowl as level with its nest" (
  number: JobNumber,
  gestures: Gestures,
  pick: Pick,
  direction: Direction,
) {
  set_time_limit(120s)
  stack = played(jobs[number], gestures)
  pieces = stack.pieces()
  if pieces.is_empty() { return }
  piece = pieces[pick % pieces.size]
  moved = step(stack, piece, direction) else return
  expect match direction {
    :left => moved.left < piece.left
    :right => moved.left > piece.left
    :up => foot_of(stack, moved) > foot_of(stack, piece)
    :down => foot_of(stack, moved) < foot_of(stack, piece)
  }
}
