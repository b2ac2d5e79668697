// The job or the week in hand, and its stack.
import ./job_saves
import ./rules/jobs { jobs }
import ./rules/logbook { Bookmark }
import ./rules/plan { plan_of }
import ./rules/stack { Stack }
import ./rules/term { Term }
import ./term_saves

pub live is_term = job_saves.open_job is none
pub live job = job_saves.open_job else term_saves.term.job()

// What's being stacked. Whatever was in the hand or on show goes when this changes.
pub type Round = job(name: Text) | week(Bookmark)

pub live round: Round = if @is_term { :week(term_saves.bookmark) } else { :job(@job.name) }

pub live stack =
  @job.stack_or_empty(if @is_term { term_saves.plan } else { job_saves.plan_for(@job) })

pub live term_if_fired: Term? = if @is_term and not term_saves.term.is_over() {
  term_saves.term.after(@stack)
} else {
  none
}

pub live kept = job_saves.kept_for(@job)
pub live next_job = jobs.get((jobs.find(@job) else 0) + 1)

// A player's move comes here through history.stet, so that it can be undone.
pub fn save(changed: Stack) {
  if @is_term {
    term_saves.restack(plan_of(changed))
  } else {
    job_saves.restack(copy @job, plan_of(changed))
  }
}
