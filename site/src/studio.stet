// The job in hand and its stack, which are saved in the browser along with every other job's.
import json { Json }
import storage
import extra/undo { History }
import ./rules/job { Job, Placement, plan_of }
import ./rules/jobs { jobs }
import ./rules/keeping { Keeping }
import ./rules/score { Best, Score }
import ./rules/stack { Stack }

// The maps are keyed by a job's name.
data Saved {
  job: Text = "",
  plans: Map<Text, List<Placement>> = Map(),
  bests: Map<Text, Best> = Map(),
}

Saved is Json

fn Saved.plan_for(self, name: Str) -> List<Placement> { @plans.get(name) else [] }

var history = History<Stack>.new()

live store = storage.slot("stacking-the-kiln", Saved {}, on.outside_change: catch_up())

// These have a slot of their own, since a tab that was opened before stacks were kept would drop
// them from `Saved` at its next move.
live keeping = storage.slot("stacking-the-kiln-kept", Keeping {})

// Undo mustn't erase what was done in another tab, and a tab that missed that one's moves may have
// missed its firings too.
fn catch_up() {
  @history.clear()
  @keeping.read_again()
}

pub live job = jobs.first_where(job => job.name == @store.value.job) else jobs[0]

pub live stack = @job.stack_or_empty(@store.value.plan_for(@job.name))

pub live kept = @keeping.value.kept_for(@job)

pub live can_undo = @history.can_undo()
pub live can_redo = @history.can_redo()

pub live next_job = jobs.get((jobs.find(@job) else 0) + 1)

pub fn open(chosen: Job) {
  if chosen.name == @job.name { return }
  @history.clear()
  @store.change(saved => saved.job = copy chosen.name)
}

pub fn best_of(played: Job) -> Best { @store.value.bests.get(played.name) else Best {} }

pub fn record(name: Str, score: Score) {
  @store.change(saved => {
    edit best = saved.bests.get_or_insert(name, Best {})
    best = Best { points: max(best.points, score.points), stars: max(best.stars, score.stars) }
  })
}

pub fn kept_score_of(played: Job) -> Score? { @keeping.value.kept_for(played)?.score }

pub fn keep_if_best(played: Job, fired: Stack) {
  @keeping.change(newest => newest.offer(played, plan_of(fired)))
}

pub fn change_to(changed: Stack) {
  if is_same_stack(changed, @stack) { return }
  @history.record(@stack)
  save(changed)
}

// Putting a piece back where it was changes only the order of the parts.
fn is_same_stack(a: Stack, b: Stack) -> Bool { plan_of(a).sorted() == plan_of(b).sorted() }

pub fn undo() {
  var earlier = copy @stack
  if @history.undo(edit earlier) { save(earlier) }
}

pub fn redo() {
  var later = copy @stack
  if @history.redo(edit later) { save(later) }
}

// A tab that the browser has frozen misses what others save. A change to a stack that has since
// been replaced is dropped, and the page shows the newer one.
fn save(changed: Stack) {
  name = copy @job.name
  shown = @store.value.plan_for(name)
  @store.change(saved => {
    if saved.plan_for(name) == shown { saved.plans[name] = plan_of(changed) }
  })
}
