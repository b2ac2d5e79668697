// The job or the week in hand and its stack, which are saved in the browser with all the others.
import storage
import extra/undo { History }
import ./rules/job { Job }
import ./rules/job_book { JobBook }
import ./rules/jobs { jobs }
import ./rules/keeping { Keeping }
import ./rules/logbook { Logbook, Bookmark, term_from }
import ./rules/plan { plan_of }
import ./rules/score { Best, Score }
import ./rules/stack { Stack }
import ./rules/term { Term }

var history = History<Stack>.new()

live store = storage.slot("stacking-the-kiln", JobBook(), on.outside_change: catch_up())

// These have a slot of their own, since a tab that was opened before stacks were kept would drop
// them from the job book at its next move.
live keeping = storage.slot("stacking-the-kiln-kept", Keeping {})

// So has the term, for that reason too.
live logbook =
  storage.slot("stacking-the-kiln-term", Logbook(), on.outside_change: @history.clear())

// Undo mustn't erase what was done in another tab, and a tab that missed that one's moves may have
// missed its firings too.
fn catch_up() {
  @history.clear()
  @keeping.read_again()
  @logbook.read_again()
}

live open_job = @store.value.open_job()
pub live is_term = @open_job is none

// A move leaves these as they were, so it doesn't fire the earlier weeks over again.
live fired_plans = @logbook.value.fired_plans()

pub live term = term_from(@fired_plans)
pub live bookmark = @logbook.value.bookmark()
pub live best_term = @logbook.value.best

pub live job = @open_job else @term.job()

// What's being stacked. Whatever was in the hand or on show goes when this changes.
pub type Round = job(name: Text) | week(Bookmark)

pub live round: Round = if @is_term { :week(@bookmark) } else { :job(@job.name) }

pub live stack = if @is_term {
  @job.stack_or_empty(@logbook.value.plan())
} else {
  @job.stack_or_empty(@store.value.plan_for(@job))
}

pub live term_if_fired: Term? = if @is_term and not @term.is_over() {
  @term.after(@stack)
} else {
  none
}

pub live kept = @keeping.value.kept_for(@job)

pub live can_undo = @history.can_undo()
pub live can_redo = @history.can_redo()

pub live next_job = jobs.get((jobs.find(@job) else 0) + 1)

pub fn open(chosen: Job) {
  if chosen.name != @job.name { turn_to(chosen) }
}

pub fn turn_to_term() {
  if not @is_term { turn_to(none) }
}

fn turn_to(chosen: read Job?) {
  @history.clear()
  @store.change(newest => newest.turn_to(chosen))
}

// Settles the week for good. Returns false if this tab was out of date, and has only caught up.
pub fn light_week() -> Bool {
  shown = copy @logbook.value
  @history.clear()
  @logbook.change(newest => newest.light(shown))
}

pub fn restart_term(shown: Bookmark) {
  @history.clear()
  @logbook.change(newest => newest.restart(shown))
}

pub fn best_of(played: Job) -> Best { @store.value.best_of(played) }

pub fn record(played: Job, earned: Score) { @store.change(newest => newest.record(played, earned)) }

pub fn kept_score_of(played: Job) -> Score? { @keeping.value.kept_for(played)?.score }

pub fn keep_if_best(played: Job, fired: Stack) {
  @keeping.change(newest => newest.offer(played, plan_of(fired)))
}

pub fn change_to(changed: Stack) {
  if is_same_stack(changed, @stack) { return }
  @history.record(@stack)
  save(changed)
}

// Putting a piece back where it was changes only the order of the parts.
fn is_same_stack(a: Stack, b: Stack) -> Bool {
  a.damper == b.damper and plan_of(a).placements.sorted() == plan_of(b).placements.sorted()
}

pub fn undo() {
  var earlier = copy @stack
  if @history.undo(edit earlier) { save(earlier) }
}

pub fn redo() {
  var later = copy @stack
  if @history.redo(edit later) { save(later) }
}

// A tab that the browser has frozen misses what others save. A change to a stack that has since
// been replaced is dropped, and the page shows the newer one.
fn save(changed: Stack) {
  if @is_term { save_week(changed) } else { save_job(changed) }
}

fn save_week(changed: Stack) {
  shown = copy @logbook.value
  @logbook.change(newest => newest.restack(shown, plan_of(changed)))
}

fn save_job(changed: Stack) {
  (played, shown) = (copy @job, @store.value.plan_for(@job))
  @store.change(newest => newest.restack(played, shown, plan_of(changed)))
}
