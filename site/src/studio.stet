// The job in hand and its stack, which are saved in the browser along with every other job's.
import json { Json }
import storage
import extra/undo { History }
import ./rules/job { Placement, plan_of }
import ./rules/jobs { jobs }
import ./rules/stack { Stack }

// The map is keyed by a job's name.
data Saved { job: Text = "", plans: Map<Text, List<Placement>> = Map() }
Saved is Json

var history = History<Stack>.new()

// Undo mustn't erase what was done in another tab.
live store = storage.slot("stacking-the-kiln", Saved {}, on.outside_change: @history.clear())

pub live job = jobs.first_where(job => job.name == @store.value.job) else jobs[0]

pub live stack =
  @job.stack_from(@store.value.plans.get(@job.name) else []) else Stack.empty(@job.kiln)

pub live can_undo = @history.can_undo()
pub live can_redo = @history.can_redo()

pub fn change_to(changed: Stack) {
  if is_same_stack(changed, @stack) { return }
  @history.record(@stack)
  save(changed)
}

// Putting a piece back where it was changes only the order of the parts.
fn is_same_stack(a: Stack, b: Stack) -> Bool { plan_of(a).sorted() == plan_of(b).sorted() }

pub fn undo() {
  var earlier = copy @stack
  if @history.undo(edit earlier) { save(earlier) }
}

pub fn redo() {
  var later = copy @stack
  if @history.redo(edit later) { save(later) }
}

fn save(changed: Stack) {
  name = copy @job.name
  @store.change(saved => saved.plans[name] = plan_of(changed))
}
