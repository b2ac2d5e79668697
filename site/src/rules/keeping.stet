// The stack of each job's best firing.
import format { Flat }
import json { Json }
import ./firing { fire }
import ./job { Job }
import ./parts { Part }
import ./plan { JobPlans, Plan, plan_of }
import ./score { Score, score }
import ./stack { Stack }

// A score isn't saved with its plan, so the two can't disagree.
pub data Keeping { plans: Flat<JobPlans> = Flat(JobPlans()) }
Keeping is Json

pub data Kept { stack: Stack, score: Score }

// A plan that can't stand counts as none, so that the next firing replaces it.
pub fn Keeping.kept_for(self, job: Job) -> Kept? {
  claim result?.stack
    == if @plans.value.has(job.name) {
      job.work.stack_from(@plans.value.get(job.name))
    } else {
      none
    }

  claim if result is some(kept) { kept.score == score(fire(kept.stack), job.goals) }

  if @plans.value.has(job.name) { loaded(job, @plans.value.get(job.name)) } else { none }
}

fn loaded(job: Job, plan: Plan) -> Kept? {
  stack = try job.work.stack_from(plan)
  Kept { stack, score: score(fire(stack), job.goals) }
}

// Keeps the plan of a firing, unless the job has one that's as good.
pub fn Keeping.offer(edit self, job: Job, plan: Plan) {
  spec before = (old self).kept_for(job)

  // More stars wins, then more points, and on a tie the earlier one stays.
  claim if job.work.stack_from(plan) is some(stack) {
    earned = score(fire(stack), job.goals)
    if before is some(kept)
        and (kept.score.stars > earned.stars
          or (kept.score.stars == earned.stars and kept.score.points >= earned.points)) {
      identical(self, old self)
    } else {
      @kept_for(job) == Kept { stack, score: earned }
    }
  }

  // Whatever is offered, the player never loses a kept stack or ends up with a worse one.
  claim if before is some(was) {
    @kept_for(job) is some(now)
      and now.score.stars >= was.score.stars
      and (now.score.stars > was.score.stars or now.score.points >= was.score.points)
  }

  claim every name: Text {
    name == job.name or @plans.value.is_same_for(name, (old @plans).value)
  }

  offered = loaded(job, plan) else return
  if @kept_for(job) is some(kept) and rank(kept.score) >= rank(offered.score) { return }
  @plans.value.set(job.name, plan)
}

fn rank(earned: Score) -> (Int, Int) { (earned.stars, earned.points) }

// Whether the kiln has the kept stack's pieces in their places, and its damper. The player can't
// tell two pieces of a lot apart, so their ids don't count.
pub fn Kept.is_loaded_in(self, stack: Stack) -> Bool {
  claim if stack == @stack { result }

  stack.damper == @stack.damper and has_all_of(stack, @stack) and has_all_of(@stack, stack)
}

fn has_all_of(stack: Stack, other: Stack) -> Bool {
  other.pieces().all(piece => stack.parts.any(part => Part { ..part, id: piece.id } == piece))
}

// The page brings a stack back by saving its plan as the kiln's, and fires what that gives.
pub proof fn a_kept_stack_earns_its_score_again(keeping: Keeping, job: Job) {
  claim if keeping.kept_for(job) is some(kept) {
    brought_back = job.work.stack_or_empty(plan_of(kept.stack))
    score(fire(brought_back), job.goals) == kept.score
  }
}
