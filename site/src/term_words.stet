// The sentences in which the page tells how a term is going.
import ./rules/arrivals { kiln_of, shelves_of }
import ./rules/firing { Outcome }
import ./rules/pots { Pot, Week }
import ./rules/term { Account, Term, goals }
import ./rules/wares { Fate, fate_of }
import ./words { figure, listed }

pub fn points(number: Int) -> Text {
  "{figure(number)} {if number.abs() == 1 { "point" } else { "points" }}"
}

// What the player needs to know as they stack a week.
pub fn standing(term: Term) -> Text {
  so_far = "{points(term.total())} so far."
  if term.accounts.is_empty() {
    return "{so_far} Work carries over from week to week, and each firing is final."
  }

  names =
    listed(term.passed_over_last_week()) else return "{so_far} Nobody was passed over last week."
  "{so_far} Passed over last week: {names}."
}

// What the total means, once a week has been fired.
pub fn summary(term: Term) -> Text {
  if not term.is_over() {
    return "That's the term's total after week {term.accounts.size}."
  }

  goal = goals.get(term.stars()) else return "The term is over. The studio couldn't ask for more."
  if term.total() >= goal {
    return "The term is over. The third star needs a term with no pot lost."
  }

  "The term is over. The next star takes {goal} points."
}

pub fn turns(account: Account) -> Text {
  names = listed(account.passed_over) else return "Nobody is passed over in week {account.week}."
  "Passed over in week {account.week}: {names}."
}

pub table fate_label(fate: Fate) -> Str {
  :goes_home => "Home"
  :is_glazed => "To glaze"
  :returns   => "To the rack"
  :is_lost   => "Lost"
}

// What became of a pot that was fired.
pub fn fate_report(pot: Pot, outcome: Outcome) -> Text {
  match fate_of(pot, outcome) {
    :goes_home => "It went home."
    :is_glazed =>
      "It went back to the rack in {pot.glaze_to_come?.name else panic("it has a glaze")}."
    :returns => "It went back to the rack as it was."
    :is_lost => "It was lost."
  }
}

// The label that a promised pot wears on the rack.
pub fn due_label(promised_for: Week, week: Week) -> Text {
  if promised_for == week { return "Due now" }
  if promised_for < week { "Was due wk {promised_for}" } else { "Due wk {promised_for}" }
}

// What sets a pot apart in a term, besides its looks. It's empty if nothing does.
pub fn notes_on(pot: Pot, term: Term) -> Text {
  var notes = List<Text>()
  if pot.promised_for is some(week) {
    notes.push(
      if week == term.week() {
        "Promised for this week."
      } else if week < term.week() {
        "It was promised for week {week}."
      } else {
        "Promised for week {week}."
      }
    )
  }

  if pot.glaze_to_come is some(glaze) { notes.push("To be glazed in {glaze.name}.") }
  if term.passed_over_last_week().has(pot.maker) {
    notes.push("{pot.maker} was passed over last week.")
  }

  notes.join(" ")
}

pub fn kiln_and_shelves(week: Week) -> Text {
  kiln = kiln_of(week)
  widths = listed(shelves_of(week).map(width => "{width}")) else panic("every week has a shelf")
  "{kiln.label}, {kiln.width} × {kiln.height}, with shelves {widths} wide."
}
