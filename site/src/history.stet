// The player's changes to the stack, each of which is saved and can be undone.
import extra/undo { History }
import ./rules/plan { plan_of }
import ./rules/stack { Stack }
import ./studio

var steps = History<Stack>.new()

pub live can_undo = @steps.can_undo()
pub live can_redo = @steps.can_redo()

pub fn change_to(changed: Stack) {
  if is_same_stack(changed, studio.stack) { return }
  @steps.record(studio.stack)
  studio.save(changed)
}

// Putting a piece back where it was changes only the order of the parts.
fn is_same_stack(a: Stack, b: Stack) -> Bool {
  a.damper == b.damper and plan_of(a).placements.sorted() == plan_of(b).placements.sorted()
}

pub fn undo() {
  var earlier = copy studio.stack
  if @steps.undo(edit earlier) { studio.save(earlier) }
}

pub fn redo() {
  var later = copy studio.stack
  if @steps.redo(edit later) { studio.save(later) }
}

pub fn clear() { @steps.clear() }
