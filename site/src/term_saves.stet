// What the browser keeps of the term. Each change is made to the newest save, which another tab may
// have written.
import storage
import ./history
import ./rules/logbook { Bookmark, Logbook, term_from }
import ./rules/plan { Plan }

// It has a slot of its own, since a tab that was opened before there were terms would drop it from
// the jobs' save at its next move.
live logbook = storage.slot("stacking-the-kiln-term", Logbook(), on.outside_change: history.clear())

// A move leaves these as they were, so it doesn't fire the earlier weeks over again.
live fired_plans = @logbook.value.fired_plans()

pub live term = term_from(@fired_plans)
pub live bookmark = @logbook.value.bookmark()
pub live plan = @logbook.value.plan()
pub live best = @logbook.value.best

pub fn read_again() { @logbook.read_again() }

pub fn restack(changed: Plan) {
  shown = copy @logbook.value
  @logbook.change(newest => newest.restack(shown, changed))
}

// Settles the week for good. Returns false if this tab was out of date, and has only caught up.
pub fn light() -> Bool {
  shown = copy @logbook.value
  history.clear()
  @logbook.change(newest => newest.light(shown))
}

pub fn restart(shown: Bookmark) {
  history.clear()
  @logbook.change(newest => newest.restart(shown))
}
