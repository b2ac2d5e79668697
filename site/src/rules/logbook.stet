// What's saved of the term. It has only plans, and the rest is worked out from those, so no pot or
// point can be saved twice.
import json { Json }
import ./job { Placement }
import ./pots { last_week }
import ./score { Best }
import ./stack { Stack }
import ./term { Term }

type FiredPlans = List<List<Placement>> where it.size <= last_week

// `fired` has the plan of each week that's been lit, and `plan` the one that's in the kiln.
// Counting the restarts tells one term from the next. There's no best until a term has been
// finished.
pub data Logbook {
  restarts: Int = 0,
  fired: FiredPlans = [],
  plan: List<Placement> = [],
  best: Best? = none,
}

Logbook is Json

// Which term this is, and how many of its weeks have been fired.
pub type Stage = (Int, Int)

pub fn Logbook.stage(self) -> Stage { (@restarts, @fired.size) }

pub fn term_from(fired: FiredPlans) -> Term {
  var term = Term()
  for plan in fired { term = term.after(term.job().stack_or_empty(plan)) }
  term
}

// Each change below is given the logbook as its tab was showing it, which may be out of date.
fn Logbook.has_kiln_as(self, shown: Logbook) -> Bool {
  @fired.size < last_week and @stage() == shown.stage() and @plan == shown.plan
}

pub fn Logbook.restack(edit self, shown: Logbook, plan: [Placement]) {
  if @has_kiln_as(shown) { @plan = plan }
}

// Returns false if the week has been fired already, or its kiln isn't as it was shown.
pub fn Logbook.light(edit self, shown: Logbook) -> Bool {
  if not @has_kiln_as(shown) { return false }
  @fired.push(replace(edit @plan, []))
  term = term_from(@fired)
  if term.is_over() {
    best = @best else Best { points: term.total() }
    @best = Best { points: max(best.points, term.total()), stars: max(best.stars, term.stars()) }
  }

  true
}

pub fn Logbook.restart(edit self, shown: Stage) {
  if @stage() == shown { self = Logbook { restarts: @restarts + 1, best: @best } }
}
