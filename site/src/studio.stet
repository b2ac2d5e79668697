// The job or the week in hand, and its stack.
import ./job_saves
import ./rules/job { Job }
import ./rules/logbook { Bookmark }
import ./rules/parts { Part }
import ./rules/plan { plan_of }
import ./rules/pots { Pot }
import ./rules/stack { Stack }
import ./rules/term { Term }
import ./term_saves

// What's being stacked. This alone tells a job from the term, and whatever was in the hand or on
// show goes when it changes.
pub type Round = job(Job) | week(Bookmark)

pub fn Round.is_of(self, job: Job) -> Bool { self is :job(own) and own.name == job.name }

pub live round: Round = if job_saves.open_job is some(job) {
  :job(job)
} else {
  :week(term_saves.bookmark)
}

pub live work = match @round {
  :job(job) => job.work
  :week(_) => term_saves.term.work()
}

live plan = match @round {
  :job(job) => job_saves.plan_for(job)
  :week(_) => term_saves.plan
}

pub live stack = @work.stack_or_empty(@plan)

pub live term_if_fired: Term? = if @round is :week(_) and not term_saves.term.is_over() {
  term_saves.term.after(@stack)
} else {
  none
}

// A pot that's part of the term, and so has a maker's name on the rack, notes and a fate. It's none
// for a shelf, and for any piece of a job.
pub fn term_pot(piece: Part) -> Pot? {
  if @round is :week(_) { piece.pot() } else { none }
}

// A player's move comes here through history.stet, so that it can be undone.
pub fn save(changed: Stack) {
  match copy @round {
    :job(job) => job_saves.restack(job, plan_of(changed))
    :week(_) => term_saves.restack(plan_of(changed))
  }
}
