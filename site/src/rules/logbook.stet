// What's saved of the term. It has only plans, and the rest is worked out from those, so no pot or
// point can be saved twice.
import json { Json }
import ./job { Placement }
import ./pots { last_week }
import ./score { Best }
import ./term { Term }

type FiredPlans = List<List<Placement>> where it.size <= last_week

// `fired` has the plan of each week that's been lit, and `plan` the one that's in the kiln.
// Counting the restarts tells one term from the next. There's no best until a term has been
// finished.
pub data Logbook {
  restarts: Int = 0,
  fired: FiredPlans = [],
  plan: List<Placement> = [],
  best: Best? = none,
}

Logbook is Json

// Which term this is, and how many of its weeks have been fired.
pub type Stage = (Int, Int)

pub fn Logbook.stage(self) -> Stage { (@restarts, @fired.size) }

const new_term = Term()

pub fn term_from(fired: FiredPlans) -> Term {
  claim result.accounts.size == fired.size and replayed(fired) == result

  var term = copy new_term
  for at, plan in fired {
    invariant term.accounts.size == at and replayed(fired[..at]) == term

    term = with_week_fired(term, plan) else panic("there are only four plans")
  }

  term
}

// It's none if the term has no week left.
fn with_week_fired(term: Term, plan: [Placement]) -> Term? {
  if term.is_over() { none } else { term.after(term.job().stack_or_empty(plan)) }
}

spec fn replayed(fired: [List<Placement>]) -> Term? {
  plan = fired.last() else return new_term
  with_week_fired(try replayed(fired[..fired.size - 1]), plan)
}

// Each change below is given the logbook as its tab was showing it, which may be out of date.
fn Logbook.has_kiln_as(self, shown: Logbook) -> Bool {
  @fired.size < last_week and @stage() == shown.stage() and @plan == shown.plan
}

spec fn Logbook.is_as(self, shown: Logbook) -> Bool {
  @restarts == shown.restarts and @fired.size == shown.fired.size and @plan == shown.plan
}

pub fn Logbook.restack(edit self, shown: Logbook, plan: [Placement]) {
  claim if (old self).is_as(shown) and old @fired.size < 4 {
    self == Logbook { ..old self, plan }
  } else {
    self == old self
  }

  if @has_kiln_as(shown) { @plan = plan }
}

// Returns false if the week has been fired already, or its kiln isn't as it was shown.
pub fn Logbook.light(edit self, shown: Logbook) -> Bool {
  claim result == ((old self).is_as(shown) and old @fired.size < 4)
  claim if not result { self == old self }

  // The stage only ever goes forward, so no tab that was showing this week can light it again.
  claim if result { @stage() > old @stage() }
  claim if result {
    @fired == old @fired + [old @plan] and @plan.is_empty() and @restarts == old @restarts
  }

  // Only a finished term counts toward the best, which never gets worse.
  claim if result and @fired.size == 4 {
    ended = term_from(@fired)
    @best is some(best)
      and best.points == max(old @best?.points else ended.total(), ended.total())
      and best.stars == max(old @best?.stars else 0, ended.stars())
  } else {
    @best == old @best
  }

  if not @has_kiln_as(shown) { return false }
  @fired.push(replace(edit @plan, []))
  term = term_from(@fired)
  if term.is_over() {
    best = @best else Best { points: term.total() }
    @best = Best { points: max(best.points, term.total()), stars: max(best.stars, term.stars()) }
  }

  true
}

pub fn Logbook.restart(edit self, shown: Stage) {
  claim if shown == (old @restarts, old @fired.size) {
    @restarts > old @restarts and @fired.is_empty() and @plan.is_empty() and @best == old @best
  } else {
    self == old self
  }

  if @stage() == shown { self = Logbook { restarts: @restarts + 1, best: @best } }
}

// The meter fires the kiln's stack in the term so far, and lighting adds its plan to those fired.
pub proof fn lighting_gives_what_was_foretold(
  fired: FiredPlans,
  longer: FiredPlans,
  plan: List<Placement>,
) {
  require longer == fired + [plan]
  claim if term_from(fired) returns before and term_from(longer) returns lit {
    lit == before.after(before.job().stack_or_empty(plan))
  }
}
