import ./sample_terms { Layout, bad, good, idle, played, with_extra_cup, with_fused_mug }

fn rack(term: Term) -> List<Text> { term.job().stock().filter_map(piece => piece.pot()?.name()) }

// The pots that are home, lost and waiting.
fn places(term: Term) -> List<Int> {
  [Place.home, :lost, :waiting].map(place => members.sum(member => term.count(member, place)))
}

fn totals(weeks: [Layout]) -> List<Int> {
  List.filled_by(weeks.size, week => played(weeks[..=week]).total())
}

fn passed_over(term: Term) -> List<Text> {
  term.accounts.map(account => account.passed_over.join(" "))
}

test "a good term has no cost, and earns three stars only at its end" {
  term = played(good)
  expect totals(good) == [45, 126, 209, 302] and term.accounts.all(account => account.costs() == 0)
  expect passed_over(term) == ["Kenji Tomas", "Noor", "", "Bo"]
  expect List.filled_by(4, week => rack(played(good[..week])).size) == [13, 20, 23, 19]
  expect term.stars() == 3 and played(good[..3]).stars() == 0
  expect places(term) == [28, 0, 10]
  expect (term.count("Bo", :home), term.count("Bo", :waiting)) == (3, 4)
}

test "bare pots come back in their glaze, unless they have none to come" {
  second = played(good[..1])
  expect places(second)[0] == 4
  expect rack(second).count(name => name == "celadon soup bowl") == 3
  expect rack(second).count(name => name == "cobalt rice bowl") == 3
  expect not rack(played(good[..3])).any(name => name.ends_with("salad bowl"))
}

test "a bad start loses three pots, and then costs a promise and four members' turns" {
  second = played(bad[..1])
  expect totals(bad) == [-8, -41] and places(second) == [0, 3, 21]
  expect passed_over(second) == ["Bo Ines Kenji Tomas Wren"]
  expect rack(second).filter(name => name.ends_with("rice bowl") or name.ends_with("teapot"))
    == ["cobalt rice bowl", "bare rice bowl", "bare rice bowl", "plum teapot"]

  account = played(bad).accounts[1]
  expect account.earned == 12 and account.late.map(pot => pot.name()) == ["honey jug"]
  expect account.slighted == ["Bo", "Ines", "Tomas", "Wren"]
}

test "an idle term is charged once for each promise, and every week for those it neglects" {
  term = played(idle)
  expect totals(idle) == [4, -56, -98, -131] and term.stars() == 0 and places(term) == [2, 4, 32]
  expect term.accounts.map(account => account.late.size) == [1, 2, 4, 1]
  expect term.accounts.map(account => account.slighted.join(" "))
    == ["", "Bo Kenji Noor Tomas Wren", "Bo Noor Tomas Wren", "Bo Tomas Wren"]
  expect passed_over(term)[1..]
    == ["Bo Ines Kenji Noor Tomas Wren", "Bo Noor Tomas Wren", "Bo Ines Kenji Tomas Wren"]
}

test "a lost pot forfeits the third star, but an underdone one doesn't" {
  (fused, crowded) = (played(with_fused_mug()), played(with_extra_cup()))
  expect (fused.total(), fused.stars()) == (293, 2)
  expect (crowded.total(), crowded.stars()) == (275, 3) and places(crowded) == [26, 0, 12]
}

test "a pot that's lost before its week is charged in that week" {
  term = played([[("plum teapot", 0, 0)], [("honey jug", 13, 0)]])
  expect term.accounts.map(account => account.late.map(pot => pot.name()).join(", "))
    == ["oxblood mug, oxblood mug", "plum teapot"]
}
