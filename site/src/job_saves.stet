// What the browser keeps of the jobs. Each change is made to the newest save, which another tab may
// have written.
import storage
import ./history
import ./rules/job { Job }
import ./rules/job_book { JobBook }
import ./rules/keeping { Keeping, Kept }
import ./rules/plan { Plan }
import ./rules/score { Best, Score }
import ./term_saves

live book = storage.slot("stacking-the-kiln", JobBook(), on.outside_change: catch_up())

// These have a slot of their own, since a tab that was opened before stacks were kept would drop
// them from the book at its next move.
live keeping = storage.slot("stacking-the-kiln-kept", Keeping {})

// Undo mustn't erase what was done in another tab, and a tab that missed that one's moves may have
// missed its firings too.
fn catch_up() {
  history.clear()
  @keeping.read_again()
  term_saves.read_again()
}

// It's none while the term is open.
pub live open_job = @book.value.open_job()

pub fn plan_for(job: Job) -> Plan { @book.value.plan_for(job) }
pub fn best_of(job: Job) -> Best { @book.value.best_of(job) }
pub fn kept_for(job: Job) -> Kept? { @keeping.value.kept_for(job) }

// With no job, this turns to the term.
pub fn turn_to(job: read Job?) {
  if job?.name == @open_job?.name { return }
  history.clear()
  @book.change(newest => newest.turn_to(job))
}

pub fn restack(job: Job, plan: Plan) {
  shown = plan_for(job)
  @book.change(newest => newest.restack(job, shown, plan))
}

pub fn record_firing(job: Job, plan: Plan, earned: Score) {
  @book.change(newest => newest.record(job, earned))
  @keeping.change(newest => newest.offer(job, plan))
}
