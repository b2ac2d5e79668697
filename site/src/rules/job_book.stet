// What's saved of the jobs: each one's plan and best score, and which is open.
import format { Flat }
import json { Json }
import ./job { Job }
import ./jobs { jobs }
import ./plan { JobPlans, Plan }
import ./score { Best, Score }

// This stands for a job's name while the term is open.
const term_name = "term"

// `open` is a job's name, and the bests are keyed by those.
pub type JobBook {
  open: Text = "",
  plans: Flat<JobPlans> = Flat(JobPlans()),
  bests: Map<Text, Best> = Map(),
}

pub JobBook is Json {
  open as "job"
  omits_defaults = true
}

pub fn JobBook.new() -> JobBook { JobBook {} }

// It's none while the term is open. A new player starts at the first job.
pub fn JobBook.open_job(self) -> Job? {
  if @open == term_name { return none }
  jobs.first_where(job => job.name == @open) else jobs[0]
}

// With no job, this turns to the term.
pub fn JobBook.turn_to(edit self, job: read Job?) { @open = job?.name else term_name }

pub fn JobBook.plan_for(self, job: Job) -> Plan { @plans.value.get(job.name) }

// `shown` is the plan as the tab was showing it. A tab that the browser has frozen misses what
// others save, so its move is dropped if that plan has since been replaced.
pub fn JobBook.restack(edit self, job: Job, shown: Plan, plan: Plan) {
  claim if old @plan_for(job) == shown { @plan_for(job) == plan } else { identical(self, old self) }
  claim every name: Text {
    name == job.name or @plans.value.is_same_for(name, (old @plans).value)
  }

  claim @open == old @open and @bests == old @bests

  if @plan_for(job) == shown { @plans.value.set(job.name, plan) }
}

pub fn JobBook.best_of(self, job: Job) -> Best { @bests.get(job.name) else Best {} }

pub fn JobBook.record(edit self, job: Job, earned: Score) {
  claim @best_of(job).points == max(old @best_of(job).points, earned.points)
  claim @best_of(job).stars == max(old @best_of(job).stars, earned.stars)
  claim every name: Text {
    name == job.name or @bests.get(name) == (old @bests).get(name)
  }

  claim @open == old @open and @plans == old @plans

  edit best = @bests.get_or_insert(job.name, Best {})
  best = Best { points: max(best.points, earned.points), stars: max(best.stars, earned.stars) }
}
