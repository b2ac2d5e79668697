// A term at the studio: four weekly firings, with the work carried over from each to the next.
import ./arrivals { arrivals, members, setting_of }
import ./firing { Fired, Outcome, fire }
import ./job { Job, Lot }
import ./pots { Pot, Week, last_week }
import ./score { Stars, score }
import ./stack { Stack }
import ./wares { Place, Ware }

pub const promise_cost = 5
pub const unfairness_cost = 10
pub const goals: List<Int> = [150, 220, 270]

// How a week was settled. `late` has the pots whose promises it broke, and `slighted` the members
// who were passed over in the week before too.
pub data Account {
  key week: Week,
  stack: Stack,
  results: List<Fired>,
  total_before: Int,
  earned: Int,
  late: List<Pot>,
  passed_over: List<Text>,
  slighted: List<Text>,
}

pub fn Account.costs(self) -> Int { promise_cost * @late.size + unfairness_cost * @slighted.size }

pub fn Account.total(self) -> Int { @total_before + @earned - @costs() }

// `wares` has every pot of the term, arrived or not, and `accounts` each week that's been fired.
pub type Term { pub readonly wares: List<Ware>, pub readonly accounts: List<Account> }
  claim @accounts.size <= last_week

pub fn Term.new() -> Term {
  wares = arrivals.flat_map(lot => List.filled(lot.count, Ware { pot: lot.pot, arrives: lot.week }))
  Term { wares, accounts: [] }
}

pub fn Term.is_over(self) -> Bool { @accounts.size == last_week }

// The week that's next to be fired, or the last once the term is over.
pub fn Term.week(self) -> Week { min(@accounts.size + 1, last_week) }

pub fn Term.total(self) -> Int { @accounts.last()?.total() else 0 }

pub fn Term.stars(self) -> Stars {
  if not @is_over() { return 0 }
  most = if @wares.any(ware => ware.place == :lost) { 2 } else { 3 }
  min(goals.count(goal => @total() >= goal), most)
}

pub fn Term.passed_over_last_week(self) -> List<Text> { @accounts.last()?.passed_over else [] }

// How many of a member's pots have arrived and are in this place.
pub fn Term.count(self, member: Str, place: Place) -> Int {
  @wares.count(ware => ware.pot.maker == member and ware.arrives <= @week() and ware.place == place)
}

// The week as a job, which is stacked like any other. Each pot that's waiting is a lot of its own.
pub fn Term.job(self) -> Job {
  week = @week()
  Job {
    name: "week-{week}",
    title: "Week {week} of {last_week}",
    brief: "",
    kiln: setting_of(week).kiln,
    shelves: setting_of(week).shelves,
    lots: @wares
      .filter(ware => ware.is_waiting_in(week))
      .map(ware => Lot { count: 1, pot: ware.pot }),
    goals,
    example: [],
  }
}

// The id that one of the wares has as a piece of this week's job, if it's waiting.
pub fn Term.id_of(self, number: Int) -> Int? {
  require 0 <= number < @wares.size

  week = @week()
  if not @wares[number].is_waiting_in(week) { return none }
  setting_of(week).shelves.size + @wares[..number].count(ware => ware.is_waiting_in(week))
}

fn Term.outcome_of(self, number: Int, results: [Fired]) -> Outcome? {
  id = try @id_of(number)
  results.first_where(fired => fired.pot.id == id)?.outcome
}

// The term as it would be with this week fired. The meter and the firing both come from here.
pub fn Term.after(take self, stack: Stack) -> Term {
  require not @is_over()

  week = @week()
  results = fire(stack)
  wares = List.filled_by(@wares.size, number => @wares[number].after(@outcome_of(number, results)))
  passed_over = members.filter(member => @passes_over(member, results))
  account = Account {
    week,
    stack,
    results,
    total_before: @total(),
    earned: score(results, goals).points,
    late: wares
      .filter(ware => ware.pot.promised_for == week and ware.place != :home)
      .map(ware => ware.pot),
    passed_over,
    slighted: passed_over.filter(member => @passed_over_last_week().has(member)),
  }

  Term { wares, accounts: @accounts + [account] }
}

fn Term.passes_over(self, member: Str, results: [Fired]) -> Bool {
  @wares.any(ware => ware.pot.maker == member and ware.is_waiting_in(@week()))
    and not results.any(fired => fired.outcome.is_good and fired.pot.pot()?.maker == member)
}
