// What's saved of the term. It has only plans and dampers, and the rest is worked out from those,
// so no pot or point can be saved twice.
import json { Json }
import ./job { Placement }
import ./kilns { Damper }
import ./pots { last_week }
import ./score { Best }
import ./term { Term }

type FiredPlans = List<List<Placement>> where it.size <= last_week

// `fired` has the plan of each week that's been lit, and `fired_dampers` its damper, by the week's
// number. `plan` and `damper` are how the kiln is now.
// Counting the restarts tells one term from the next. There's no best until a term has been
// finished.
pub data Logbook {
  restarts: Int = 0,
  fired: FiredPlans = [],
  fired_dampers: Map<Int, Damper> = Map(),
  plan: List<Placement> = [],
  damper: Damper = :open,
  best: Best? = none,
}

Logbook is Json

// Which term this is, and how many of its weeks have been fired.
pub type Stage = (Int, Int)

pub fn Logbook.stage(self) -> Stage { (@restarts, @fired.size) }

// All that the player chose for one week.
type Firing = (List<Placement>, Damper)
type Firings = List<Firing> where it.size <= last_week

// A week that was lit before kilns had dampers was fired as if it were open.
pub fn Logbook.firings(self) -> Firings {
  List.filled_by(@fired.size, at => (@fired[at], @fired_dampers.get(at + 1) else :open))
}

const new_term = Term()

pub fn term_from(fired: Firings) -> Term {
  claim result.accounts.size == fired.size and replayed(fired) == result

  var term = copy new_term
  for at, firing in fired {
    invariant term.accounts.size == at and replayed(fired[..at]) == term

    term = with_week_fired(term, firing) else panic("there are only four plans")
  }

  term
}

// It's none if the term has no week left.
fn with_week_fired(term: Term, firing: Firing) -> Term? {
  (plan, damper) = firing
  if term.is_over() { none } else { term.after(term.job().stack_or_empty(plan, damper)) }
}

spec fn replayed(fired: [Firing]) -> Term? {
  firing = fired.last() else return new_term
  with_week_fired(try replayed(fired[..fired.size - 1]), firing)
}

// Each change below is given the logbook as its tab was showing it, which may be out of date.
fn Logbook.has_kiln_as(self, shown: Logbook) -> Bool {
  @fired.size < last_week
    and @stage() == shown.stage()
    and @plan == shown.plan
    and @damper == shown.damper
}

spec fn Logbook.is_as(self, shown: Logbook) -> Bool {
  @restarts == shown.restarts
    and @fired.size == shown.fired.size
    and @plan == shown.plan
    and @damper == shown.damper
}

pub fn Logbook.restack(edit self, shown: Logbook, plan: [Placement], damper: Damper) {
  claim if (old self).is_as(shown) and old @fired.size < 4 {
    self == Logbook { ..old self, plan, damper }
  } else {
    self == old self
  }

  if @has_kiln_as(shown) { (@plan, @damper) = (plan, damper) }
}

// Returns false if the week has been fired already, or its kiln isn't as it was shown.
pub fn Logbook.light(edit self, shown: Logbook) -> Bool {
  claim result == ((old self).is_as(shown) and old @fired.size < 4)
  claim if not result { self == old self }

  // The stage only ever goes forward, so no tab that was showing this week can light it again.
  claim if result { @stage() > old @stage() }
  claim if result {
    @fired == old @fired + [old @plan] and @plan.is_empty() and @restarts == old @restarts
  }

  // The week keeps the damper that it was lit with, and the next one starts with it open.
  claim if result {
    @firings() == old @firings() + [(old @plan, old @damper)] and @damper == :open
  }

  // Only a finished term counts toward the best, which never gets worse.
  claim if result and @fired.size == 4 {
    ended = term_from(@firings())
    @best is some(best)
      and best.points == max(old @best?.points else ended.total(), ended.total())
      and best.stars == max(old @best?.stars else 0, ended.stars())
  } else {
    @best == old @best
  }

  if not @has_kiln_as(shown) { return false }
  @fired.push(replace(edit @plan, []))
  @fired_dampers[@fired.size] = replace(edit @damper, :open)
  term = term_from(@firings())
  if term.is_over() {
    best = @best else Best { points: term.total() }
    @best = Best { points: max(best.points, term.total()), stars: max(best.stars, term.stars()) }
  }

  true
}

pub fn Logbook.restart(edit self, shown: Stage) {
  claim if shown == (old @restarts, old @fired.size) {
    @restarts > old @restarts
      and @fired.is_empty()
      and @plan.is_empty()
      and @damper == :open
      and @best == old @best
  } else {
    self == old self
  }

  if @stage() == shown { self = Logbook { restarts: @restarts + 1, best: @best } }
}

// The meter fires the kiln's stack in the term so far, and lighting adds it to those fired.
pub proof fn lighting_gives_what_was_foretold(
  fired: Firings,
  longer: Firings,
  plan: List<Placement>,
  damper: Damper,
) {
  require longer == fired + [(plan, damper)]
  claim if term_from(fired) returns before and term_from(longer) returns lit {
    lit == before.after(before.job().stack_or_empty(plan, damper))
  }
}
