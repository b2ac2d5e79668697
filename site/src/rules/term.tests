import random
import ./kilns { Damper }
import ./sample_terms { Layout, bad, good, idle, played, with_extra_cup, with_fused_mug }
import ./samples { drop_at_random }

fn rack(term: Term) -> List<Text> { term.work().stock().filter_map(piece => piece.pot()?.name()) }

// The pots that are home, lost and waiting.
fn tally(term: Term) -> List<Int> {
  [Whereabouts.home, :lost, :waiting].map(
    whereabouts => members.sum(member => term.count(member, whereabouts))
  )
}

fn totals(weeks: [Layout]) -> List<Int> {
  List.filled_by(weeks.size, week => played(weeks[..=week]).total())
}

fn passed_over(term: Term) -> List<Text> {
  term.accounts.map(account => account.passed_over.join(" "))
}

test "a good term has no cost, and earns three stars only at its end" {
  term = played(good)
  expect totals(good) == [45, 126, 209, 302] and term.accounts.all(account => account.costs() == 0)
  expect passed_over(term) == ["Kenji Tomas", "Noor", "", "Bo"]
  expect List.filled_by(4, week => rack(played(good[..week])).size) == [13, 20, 23, 19]
  expect term.stars() == 3 and played(good[..3]).stars() == 0
  expect tally(term) == [28, 0, 10]
  expect (term.count("Bo", :home), term.count("Bo", :waiting)) == (3, 4)
}

test "bare pots come back in their glaze, unless they have none to come" {
  second = played(good[..1])
  expect tally(second)[0] == 4
  expect rack(second).count(name => name == "celadon soup bowl") == 3
  expect rack(second).count(name => name == "cobalt rice bowl") == 3
  expect not rack(played(good[..3])).any(name => name.ends_with("salad bowl"))
}

test "a bad start loses three pots, and then costs a promise and four members' turns" {
  second = played(bad[..1])
  expect totals(bad) == [-8, -41] and tally(second) == [0, 3, 21]
  expect passed_over(second) == ["Bo Ines Kenji Tomas Wren"]
  expect rack(second).filter(name => name.ends_with("rice bowl") or name.ends_with("teapot"))
    == ["cobalt rice bowl", "bare rice bowl", "bare rice bowl", "plum teapot"]

  account = played(bad).accounts[1]
  expect account.earned == 12 and account.late.map(pot => pot.name()) == ["honey jug"]
  expect account.slighted == ["Bo", "Ines", "Tomas", "Wren"]
}

test "an idle term is charged once for each promise, and every week for those it neglects" {
  term = played(idle)
  expect totals(idle) == [4, -56, -98, -131] and term.stars() == 0 and tally(term) == [2, 4, 32]
  expect term.accounts.map(account => account.late.size) == [1, 2, 4, 1]
  expect term.accounts.map(account => account.slighted.join(" "))
    == ["", "Bo Kenji Noor Tomas Wren", "Bo Noor Tomas Wren", "Bo Tomas Wren"]
  expect passed_over(term)[1..]
    == ["Bo Ines Kenji Noor Tomas Wren", "Bo Noor Tomas Wren", "Bo Ines Kenji Tomas Wren"]
}

test "a lost pot forfeits the third star, but an underdone one doesn't" {
  (fused, crowded) = (played(with_fused_mug()), played(with_extra_cup()))
  expect (fused.total(), fused.stars()) == (293, 2)
  expect (crowded.total(), crowded.stars()) == (275, 3) and tally(crowded) == [26, 0, 12]
}

test "a pot that's lost before its week is charged in that week" {
  term = played([[("plum teapot", 0, 0)], [("honey jug", 13, 0)]])
  expect term.accounts.map(account => account.late.map(pot => pot.name()).join(", "))
    == ["oxblood mug, oxblood mug", "plum teapot"]
}

// A plain model of the term's rules, as the README gives them. It moves pots between lists, and
// finds each by what it is.
data Model {
  rack: List<Pot> = [],
  home: List<Pot> = [],
  lost: List<Pot> = [],
  passed_over: List<Text> = [],
  total: Int = 0,
}

fn Model.receive(edit self, week: Int) {
  for lot in arrivals.filter(lot => lot.week == week) { @rack += List.filled(lot.count, lot.pot) }
}

fn Model.settle(edit self, week: Int, results: [Fired]) {
  var unserved = Set.of(@rack.map(pot => pot.maker))
  for fired in results {
    pot = fired.pot.pot() else panic("only pots are fired")
    _ = @rack.remove(@rack.find(pot) else panic("it came from the rack"))
    match fired.outcome {
      :underdone => @rack.push(pot)
      :fused | :overfired => @lost.push(pot)
      :glossy | :sound => {
        _ = unserved.swap_remove(pot.maker)
        @total += if pot.glaze is none { pot.shape.points } else { 3 * pot.shape.points }
        if pot.glaze_to_come is none {
          @home.push(pot)
        } else {
          @rack.push(Pot { ..pot, glaze: pot.glaze_to_come, glaze_to_come: none })
        }
      }
    }
  }

  @total -= 5 * (@rack + @lost).count(pot => pot.promised_for == week)
  @total -= 10 * @passed_over.count(member => unserved.has(member))
  @passed_over = members.filter(member => unserved.has(member))
}

fn described(pots: [Pot]) -> List<Text> {
  pots
    .map(pot => "{pot.full_name()} {pot.glaze_to_come?.name else ""} {pot.promised_for else 0}")
    .sorted()
}

fn pots_in(term: Term, whereabouts: Whereabouts) -> List<Text> {
  described(term.wares.filter(ware => ware.whereabouts == whereabouts).map(ware => ware.pot))
}

test "a term that's stacked at random agrees with a plain model" (seed: u64) {
  set_time_limit(120s)
  var rng = random.new(seed), term = Term(), model = Model {}
  for week in 1..=4 {
    model.receive(week)
    work = term.work()
    expect described(work.stock().filter_map(piece => piece.pot())) == described(model.rack)

    var stack = Stack.empty(work.kiln, Damper.all[rng.below(2)])
    tries = rng.below(25)
    drop_at_random(edit stack, work, tries, edit rng)
    term = term.after(stack)
    model.settle(week, fire(stack))
    expect term.total() == model.total and term.passed_over_last_week() == model.passed_over
    expect pots_in(term, :home) == described(model.home)
    expect pots_in(term, :lost) == described(model.lost)
  }
}
