// A firing, from lighting the kiln until the player goes back to stacking.
import ./rules/cones { Pack }
import ./rules/firing { Fired, fire }
import ./rules/job { Job }
import ./rules/score { Score, Stars, score }
import ./rules/stack { Stack }
import ./studio

// Everything is decided and saved as the kiln is lit, and the wait is only for show.
pub data Firing {
  job: Job,
  stack: Stack,
  results: List<Fired>,
  score: Score,
  stars_before: Stars,
  is_example: Bool,
}

const heating_ms = 4000.0
const room_heat = 20

pub var firing: Firing? = none

// The player may leave at any moment, so their score is never only here.
tested claim if @firing is some(firing) and not firing.is_example {
  best = studio.best_of(firing.job)
  best.points >= firing.score.points and best.stars >= firing.score.stars
}

// Nor is their stack, unless one that's as good has been kept.
tested claim if @firing is some(firing) and not firing.is_example {
  studio.kept_score_of(firing.job) is some(kept)
    and (kept.stars, kept.points) >= (firing.score.stars, firing.score.points)
}

// How far the kiln has heated, from 0 to 1.
pub var progress = 0.0

pub var inspected: Fired? = none

pub live is_heating = @firing is not none and @progress < 1.0
pub live is_open = @firing is not none and @progress >= 1.0

pub fn light() { begin(studio.stack, is_example: false) }

// This leaves the player's own stacks and best score as they are.
pub fn light_example() {
  stack = studio.job.stack_from(studio.job.example) else panic("the example can't stand")
  begin(stack, is_example: true)
}

fn begin(stack: Stack, is_example: Bool = false) {
  results = fire(stack)
  earned = score(results, studio.job.goals)
  @firing = Firing {
    job: studio.job,
    stack,
    results,
    score: earned,
    stars_before: studio.best_of(studio.job).stars,
    is_example,
  }

  if not is_example {
    studio.record(studio.job.name, earned)
    studio.keep_if_best(studio.job, stack)
  }

  @progress = 0.0
  @inspected = none
  if Window.matches_media("(prefers-reduced-motion: reduce)") { open() }
}

task heat_up {
  run while @is_heating

  var last_frame = await Window.next_frame()
  loop {
    now = await Window.next_frame()
    next = @progress + (now - last_frame) / heating_ms
    if next >= 1.0 { return open() }
    @progress = next
    last_frame = now
  }
}

pub fn open() { @progress = 1.0 }

// A job's best stars, without giving away those of a kiln that's still shut.
pub fn stars_on_show(job: Job) -> Stars {
  if @is_heating and @firing is some(firing) and firing.job.name == job.name {
    return firing.stars_before
  }

  studio.best_of(job).stars
}

pub fn inspect(fired: Fired) {
  if @is_open { @inspected = fired }
}

pub fn restack() { @firing = none }

task restack_for_each_job {
  restart on studio.job.name

  restack()
}

// The heat so far, of a place that will reach `peak`. It climbs slowly toward the end, which gives
// the cones time to be seen falling.
pub fn heat_so_far(peak: Int) -> Int {
  left = 1.0 - @progress
  peak - (F64(peak - room_heat) * left * left * left).round().to_int_clamped(0, peak)
}

pub fn pack_so_far(pack: Pack) -> Pack { Pack { ..pack, heat: heat_so_far(pack.heat) } }
