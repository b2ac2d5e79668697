// A term at the studio: four weekly firings, with the work carried over from each to the next.
import ./arrivals { arrivals, kiln_of, members, shelves_of }
import ./firing { Fired, Outcome, fire }
import ./parts { Kind }
import ./pots { Pot, Week, last_week }
import ./score { Stars, score, worth }
import ./stack { Stack }
import ./wares { Whereabouts, Ware }
import ./work { Lot, Work }

part proofs/term

pub const promise_cost = 5
pub const unfairness_cost = 10
pub const goals: List<Int> = [150, 220, 270]

// How a week was settled. `late` has the pots whose promises it broke, and `slighted` the members
// who were passed over in the week before too.
pub data Account {
  key week: Week,
  stack: Stack,
  results: List<Fired>,
  total_before: Int,
  earned: Int,
  late: List<Pot>,
  passed_over: List<Text>,
  slighted: List<Text>,
}

pub fn Account.costs(self) -> Int { promise_cost * @late.size + unfairness_cost * @slighted.size }

pub fn Account.spoiled(self) -> Int { @results.count(fired => not fired.outcome.is_good) }

pub fn Account.total(self) -> Int {
  claim result == @total_before + gain(self)

  @total_before + @earned - @costs()
}

spec fn gain(account: Account) -> Int {
  account.earned - 5 * account.late.size - 10 * account.slighted.size
}

// `wares` has every pot of the term, arrived or not, and `accounts` each week that's been fired.
pub type Term { pub readonly wares: List<Ware>, pub readonly accounts: List<Account> }
  claim @accounts.size <= last_week
  // Each week is counted once, and starts from the total that the one before it left.
  claim every i, account in @accounts { account.week == i + 1 }
  claim every i, account in @accounts { account.total_before == @accounts[..i].sum(gain) }
  // A promise is charged only in its own week, so never twice.
  claim every account in @accounts {
    every pot in account.late { pot.promised_for == account.week }
  }

pub fn Term.new() -> Term {
  claim result.accounts.is_empty() and every ware in result.wares { ware.whereabouts == :waiting }

  wares = arrivals.flat_map(lot => List.filled(lot.count, Ware { pot: lot.pot, arrives: lot.week }))
  Term { wares, accounts: [] }
}

pub fn Term.is_over(self) -> Bool { @accounts.size == last_week }

// The week that's next to be fired, or the last once the term is over.
pub fn Term.week(self) -> Week {
  claim result == if @accounts.size < 4 { @accounts.size + 1 } else { 4 }

  min(@accounts.size + 1, last_week)
}

pub fn Term.total(self) -> Int {
  claim result == @accounts.sum(gain)

  @accounts.last()?.total() else 0
}

pub fn Term.stars(self) -> Stars {
  claim result
    == if @accounts.size < 4 or @total() < 150 {
      0
    } else if @total() < 220 {
      1
    } else if @total() < 270 or any ware in @wares { ware.whereabouts == :lost } {
      2
    } else {
      3
    }

  if not @is_over() { return 0 }
  most = if @wares.any(ware => ware.whereabouts == :lost) { 2 } else { 3 }
  min(goals.count(goal => @total() >= goal), most)
}

pub fn Term.passed_over_last_week(self) -> List<Text> {
  claim if @accounts.is_empty() {
    result.is_empty()
  } else {
    result == @accounts[@accounts.size - 1].passed_over
  }

  @accounts.last()?.passed_over else []
}

// How many of a member's pots have arrived and have these whereabouts.
pub fn Term.count(self, member: Str, whereabouts: Whereabouts) -> Int {
  @wares.count(
    ware => ware.pot.maker == member and ware.arrives <= @week() and ware.whereabouts == whereabouts
  )
}

// What there is to stack this week. Each pot that's waiting is a lot of its own.
pub fn Term.work(self) -> Work {
  week = @week()
  Work {
    kiln: kiln_of(week),
    shelves: shelves_of(week),
    lots: @wares
      .filter(ware => ware.is_waiting_in(week))
      .map(ware => Lot { count: 1, pot: ware.pot }),
  }
}

// The id that one of the wares has as a piece of this week's work, if it's waiting.
pub fn Term.id_of(self, number: Int) -> Int? {
  require 0 <= number < @wares.size

  week = @week()
  if not @wares[number].is_waiting_in(week) { return none }
  shelves_of(week).size + @wares[..number].count(ware => ware.is_waiting_in(week))
}

// The week's pots are just the wares that are waiting, each once. A piece is on the rack or
// in the kiln and never both, so every pot that has arrived is there, or else home or lost.
pub proof fn each_waiting_pot_is_one_piece(term: Term, number: Int, other: Int) {
  require 0 <= number < term.wares.size and 0 <= other < term.wares.size

  spec ware = term.wares[number]
  claim (term.id_of(number) is not none)
    == (ware.arrives <= term.week() and ware.whereabouts == :waiting)
  claim if term.id_of(number) is some(id) { term.work().rack().get(id) == Kind.pot(ware.pot) }
  claim if term.id_of(number) is some(id) and term.id_of(other) == id { other == number }

  rack_is_what_waits(term)
  places_among_waiting(term.wares, term.week())
}

pub proof fn each_pot_on_the_rack_is_waiting(term: Term, id: Int) {
  claim if term.work().rack().get(id) is some(:pot(_)) {
    any number in 0..term.wares.size { term.id_of(number) == id }
  }

  rack_is_what_waits(term)
  spec place = id - shelves_of(term.week()).size
  if term.work().rack().get(id) is some(:pot(_)) {
    spec number = ware_in_place(term.wares, term.week(), place)
    prove term.id_of(number) == id
  }
}

fn Term.outcome_of(self, number: Int, results: [Fired]) -> Outcome? {
  claim if result is some(outcome) {
    any fired in results { @id_of(number) == fired.pot.id and fired.outcome == outcome }
  } else {
    every fired in results { @id_of(number) != fired.pot.id }
  }

  id = try @id_of(number)
  results.first_where(fired => fired.pot.id == id)?.outcome
}

// The term as it would be with this week fired. The meter and the firing both come from here.
pub fn Term.after(self, stack: Stack) -> Term {
  require not @is_over()

  spec now = @accounts.size + 1
  spec settled = result.accounts[now - 1]

  // It adds this week, and leaves the earlier ones alone.
  claim result.accounts.size == now and result.accounts[..now - 1] == @accounts
  claim settled.stack == stack and settled.results == fire(stack)

  // Each pot goes where its own result sends it, and one that wasn't in the kiln stays as it is.
  claim result.wares.size == @wares.size
  claim every number, ware in @wares {
    every fired in settled.results {
      if @id_of(number) == fired.pot.id { result.wares[number] == ware.after(fired.outcome) }
    }
  }

  claim every number, ware in @wares {
    if not stack.pots().any(pot => @id_of(number) == pot.id) { result.wares[number] == ware }
  }

  // Nobody's pot is taken back from home, found again once it's lost, or touched before it arrives.
  claim every number, ware in @wares {
    if ware.whereabouts != :waiting or ware.arrives > now { result.wares[number] == ware }
  }

  claim settled.earned
    == settled.results.filter(fired => fired.outcome.is_good).sum(fired => worth(fired.pot))
  claim settled.late.size == result.wares.count(
    ware => ware.pot.promised_for == now and ware.whereabouts is :waiting | :lost
  )
  claim settled.passed_over == members.filter(member => @is_passed_over(member, settled.results))
  claim settled.slighted
    == settled.passed_over.filter(member => @passed_over_last_week().has(member))

  week = @week()
  results = fire(stack)
  proof each_piece_has_one_result(stack, results)
  wares = List.filled_by(@wares.size, number => @wares[number].after(@outcome_of(number, results)))
  passed_over = members.filter(member => @passes_over(member, results))
  account = Account {
    week,
    stack,
    results,
    total_before: @total(),
    earned: score(results, goals).points,
    late: wares
      .filter(ware => ware.pot.promised_for == week and ware.whereabouts != :home)
      .map(ware => ware.pot),
    passed_over,
    slighted: passed_over.filter(member => @passed_over_last_week().has(member)),
  }

  Term { wares, accounts: (copy @accounts) + [account] }
}

spec fn Term.is_passed_over(self, member: Str, results: [Fired]) -> Bool {
  (any ware in @wares { ware.pot.maker == member and ware.is_waiting_in(@week()) })
    and every fired in results {
      if fired.pot.kind is :pot(pot) and pot.maker == member {
        fired.outcome is not :glossy | :sound
      }
    }
}

fn Term.passes_over(self, member: Str, results: [Fired]) -> Bool {
  claim result == @is_passed_over(member, results)

  @wares.any(ware => ware.pot.maker == member and ware.is_waiting_in(@week()))
    and not results.any(fired => fired.outcome.is_good and fired.pot.pot()?.maker == member)
}
