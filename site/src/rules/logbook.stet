// What's saved of the term. It has only plans, and the rest is worked out from those, so no pot or
// point can be saved twice.
import json { Json }
import ./kilns { Damper }
import ./plan { Placement, Plan, empty_plan, saved_plan }
import ./pots { last_week }
import ./score { Best }
import ./term { Term }

type FiredPlacements = List<List<Placement>> where it.size <= last_week
type FiredPlans = List<Plan> where it.size <= last_week

// Counting the restarts tells one term from the next. There's no best until a term has been
// finished. The other fields are plans in the form that's stored, which is private to this file.
// The defaults are a new term's.
pub type Logbook {
  restarts: Int = 0,
  fired: FiredPlacements = [],
  fired_dampers: Map<Int, Damper> = Map(),
  placements: List<Placement> = [],
  damper: Damper = :open,
  pub readonly best: Best? = none,
}

pub Logbook is Json { placements as "plan" }

pub fn Logbook.new() -> Logbook { Logbook {} }

// How the kiln is now.
pub fn Logbook.plan(self) -> Plan { Plan { placements: @placements, damper: @damper } }

fn Logbook.set_plan(edit self, plan: Plan) {
  (@placements, @damper) = (plan.placements, plan.damper)
}

// The plan of each week that's been lit. A damper is stored under its week's number.
pub fn Logbook.fired_plans(self) -> FiredPlans {
  List.filled_by(@fired.size, at => saved_plan(@fired[at], @fired_dampers.get(at + 1)))
}

fn Logbook.add_fired(edit self, plan: Plan) {
  require @fired.size < last_week

  @fired.push(plan.placements)
  @fired_dampers[@fired.size] = plan.damper
}

// Which term this is, and how far it has got.
pub data Bookmark { restarts: Int, weeks_fired: Int }
Bookmark is Ordered

pub fn Logbook.bookmark(self) -> Bookmark {
  Bookmark { restarts: @restarts, weeks_fired: @fired.size }
}

const new_term = Term()

pub fn term_from(fired: FiredPlans) -> Term {
  claim result.accounts.size == fired.size and replayed(fired) == result

  var term = copy new_term
  for at, plan in fired {
    invariant term.accounts.size == at and replayed(fired[..at]) == term

    term = with_week_fired(term, plan) else panic("there are only four plans")
  }

  term
}

// It's none if the term has no week left.
fn with_week_fired(term: Term, plan: Plan) -> Term? {
  if term.is_over() { none } else { term.after(term.work().stack_or_empty(plan)) }
}

spec fn replayed(fired: [Plan]) -> Term? {
  plan = fired.last() else return new_term
  with_week_fired(try replayed(fired[..fired.size - 1]), plan)
}

// Each change below is given the logbook as its tab was showing it, which may be out of date.
fn Logbook.has_kiln_as(self, shown: Logbook) -> Bool {
  @fired.size < last_week and @bookmark() == shown.bookmark() and @plan() == shown.plan()
}

spec fn Logbook.is_as(self, shown: Logbook) -> Bool {
  @restarts == shown.restarts
    and @fired.size == shown.fired.size
    and @placements == shown.placements
    and @damper == shown.damper
}

pub fn Logbook.restack(edit self, shown: Logbook, plan: Plan) {
  claim if (old self).is_as(shown) and old @fired.size < 4 {
    self == Logbook { ..old self, placements: plan.placements, damper: plan.damper }
  } else {
    self == old self
  }

  if @has_kiln_as(shown) { @set_plan(plan) }
}

// Returns false if the week has been fired already, or its kiln isn't as it was shown.
pub fn Logbook.light(edit self, shown: Logbook) -> Bool {
  claim result == ((old self).is_as(shown) and old @fired.size < 4)
  claim if not result { self == old self }

  // The bookmark only ever goes forward, so no tab that was showing this week can light it again.
  claim if result { @bookmark() > old @bookmark() }
  claim if result {
    @fired == old @fired + [old @placements]
      and @placements.is_empty()
      and @restarts == old @restarts
  }

  // The week keeps the damper that it was lit with, and the next one starts with it open.
  claim if result {
    lit = Plan { placements: old @placements, damper: old @damper }
    @fired_plans() == old @fired_plans() + [lit] and @damper == :open
  }

  // Only a finished term counts toward the best, which never gets worse.
  claim if result and @fired.size == 4 {
    ended = term_from(@fired_plans())
    @best is some(best)
      and best.points == max(old @best?.points else ended.total(), ended.total())
      and best.stars == max(old @best?.stars else 0, ended.stars())
  } else {
    @best == old @best
  }

  if not @has_kiln_as(shown) { return false }
  @add_fired(@plan())
  @set_plan(empty_plan)
  term = term_from(@fired_plans())
  if term.is_over() {
    best = @best else Best { points: term.total() }
    @best = Best { points: max(best.points, term.total()), stars: max(best.stars, term.stars()) }
  }

  true
}

pub fn Logbook.restart(edit self, shown: Bookmark) {
  claim if shown.restarts == old @restarts and shown.weeks_fired == old @fired.size {
    @restarts > old @restarts
      and @fired.is_empty()
      and @placements.is_empty()
      and @damper == :open
      and @best == old @best
  } else {
    self == old self
  }

  if @bookmark() == shown { self = Logbook { restarts: @restarts + 1, best: @best } }
}

// The meter fires the kiln's stack in the term so far, and lighting adds it to those fired.
pub proof fn lighting_gives_what_was_foretold(fired: FiredPlans, longer: FiredPlans, plan: Plan) {
  require longer == fired + [plan]
  claim if term_from(fired) returns before and term_from(longer) returns lit {
    lit == before.after(before.work().stack_or_empty(plan))
  }
}
