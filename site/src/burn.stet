// A firing, from lighting the kiln until the player goes back to stacking.
import ./job_saves
import ./rules/cones { Pack }
import ./rules/firing { Fired, fire }
import ./rules/job { Job }
import ./rules/plan { plan_of }
import ./rules/score { Stars, score }
import ./rules/stack { Stack }
import ./studio { Round }
import ./term_saves

// A lit kiln. Everything is decided and saved as it's lit, and the wait is only for show. Lighting
// a week moves the term on, so its `round` is the one that it led to.
pub data Firing { round: Round, stack: Stack, results: List<Fired>, is_example: Bool = false }

// The firing that was lit in this tab, which is on show for as long as its round is in hand.
data Lit { firing: Firing, stars_before: Stars }

const heating_ms = 4000.0
const room_heat = 20

var lit: Lit? = none

// A term that's over has nothing to stack, so its last firing stays on show.
pub live firing: Firing? = if @lit is some(lit) and lit.firing.round == studio.round {
  lit.firing
} else if studio.round is :week(_) and term_saves.term.is_over() {
  last_week_fired()
} else {
  none
}

// The player may leave at any moment, so their score is never only here.
tested claim if @firing is some(firing) and firing.round is :job(job) and not firing.is_example {
  (best, earned) = (job_saves.best_of(job), score(firing.results, job.goals))
  best.points >= earned.points and best.stars >= earned.stars
}

// Nor is their stack, unless one that's as good has been kept.
tested claim if @firing is some(firing) and firing.round is :job(job) and not firing.is_example {
  earned = score(firing.results, job.goals)
  job_saves.kept_for(job)?.score is some(kept)
    and (kept.stars, kept.points) >= (earned.stars, earned.points)
}

// Nor is a week of their term.
tested claim if @firing is some(firing) and firing.round is :week(bookmark) {
  bookmark == term_saves.bookmark
    and term_saves.term.accounts.last() is some(saved)
    and (saved.stack, saved.results) == (firing.stack, firing.results)
}

// How far the kiln has heated, from 0 to 1. It's 1 unless the kiln is heating.
var progress = 1.0

pub var inspected: Fired? = none

pub live is_heating = @firing is not none and @progress < 1.0
pub live is_open = @firing is not none and @progress >= 1.0

pub fn light() {
  // Saving may bring news of another tab, which changes what's in hand.
  match copy studio.round {
    :job(job) => light_job(job, copy studio.stack)
    :week(_) => light_week()
  }
}

fn light_job(job: Job, stack: Stack) {
  results = fire(stack)
  begin(Firing { round: :job(job), stack, results }, job_saves.best_of(job).stars)
  job_saves.record_firing(job, plan_of(stack), score(results, job.goals))
}

// This leaves the player's own stacks and best score as they are.
pub fn light_example(job: Job) {
  stack = job.example_stack()
  example = Firing { round: :job(job), stack, results: fire(stack), is_example: true }
  begin(example, job_saves.best_of(job).stars)
}

fn light_week() {
  stars_before = term_saves.best?.stars else 0
  if term_saves.light() { begin(last_week_fired(), stars_before) }
}

fn last_week_fired() -> Firing {
  account = term_saves.term.accounts.last() else panic("a week has been fired")
  Firing { round: :week(term_saves.bookmark), stack: account.stack, results: account.results }
}

fn begin(firing: Firing, stars_before: Stars) {
  @lit = Lit { firing, stars_before }
  @progress = 0.0
  @inspected = none
  if Window.matches_media("(prefers-reduced-motion: reduce)") { open() }
}

task heat_up {
  run while @is_heating

  var last_frame = await Window.next_frame()
  loop {
    now = await Window.next_frame()
    next = @progress + (now - last_frame) / heating_ms
    if next >= 1.0 { return open() }
    @progress = next
    last_frame = now
  }
}

pub fn open() { @progress = 1.0 }

// A job's best stars, without giving away those of a kiln that's still shut.
pub fn stars_on_show(job: Job) -> Stars {
  stars_while_shut(studio.round.is_of(job)) else job_saves.best_of(job).stars
}

pub live term_stars_on_show =
  stars_while_shut(studio.round is :week(_)) else term_saves.best?.stars else 0

fn stars_while_shut(is_in_hand: Bool) -> Stars? {
  if is_in_hand and @is_heating { @lit?.stars_before } else { none }
}

pub fn inspect(fired: Fired) {
  if @is_open { @inspected = fired }
}

pub fn back_to_stacking() {
  (@lit, @inspected) = (none, none)
  open()
}

// Lighting a week moves the round on too, which mustn't end that firing.
task end_for_each_round {
  restart on studio.round

  if @lit?.firing.round != studio.round { back_to_stacking() }
}

// The heat so far, of a place that will reach `peak`. It climbs slowly toward the end, which gives
// the cones time to be seen falling.
pub fn heat_so_far(peak: Int) -> Int {
  left = 1.0 - @progress
  peak - (F64(peak - room_heat) * left * left * left).round().to_int_clamped(0, peak)
}

pub fn pack_so_far(pack: Pack) -> Pack { Pack { ..pack, heat: heat_so_far(pack.heat) } }
