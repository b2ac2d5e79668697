// The job in hand and its stack, which are saved in the browser along with every other job's.
import json { Json }
import storage
import ./rules/job { Placement, plan_of }
import ./rules/jobs { jobs }
import ./rules/stack { Stack }

// The map is keyed by a job's name.
data Saved { job: Text = "", plans: Map<Text, List<Placement>> = Map() }
Saved is Json

live store = storage.slot("stacking-the-kiln", Saved {})

pub live job = jobs.first_where(job => job.name == @store.value.job) else jobs[0]

pub live stack =
  @job.stack_from(@store.value.plans.get(@job.name) else []) else Stack.empty(@job.kiln)

pub fn change_to(changed: Stack) {
  name = copy @job.name
  @store.change(saved => saved.plans[name] = plan_of(changed))
}
