// The weeks of the term that are still to come, and those that have been fired.
import fields
import extra/data_table
import ./art/heat_map { HeatMap }
import ./art/scale { x_of, y_of }
import ./reckoning { Reckoning }
import ./rules/arrivals { Arrival, arrivals, kiln_of }
import ./rules/pots { Week, last_week }
import ./rules/stack { Stack }
import ./rules/term { Term }
import ./term_words

pub view ComingWeeks(term: Term) {
  for week in term.week() + 1..=last_week { <ComingWeek week={week}/> }
}

data Row { member: Text, pots: Text, glaze_to_come: Text, promise: Text }
Row is fields.Fields

fn row_for(lot: Arrival) -> Row {
  Row {
    member: lot.pot.maker,
    pots: lot.count.with_noun(lot.pot.name(), "{lot.pot.name()}s"),
    glaze_to_come: lot.pot.glaze_to_come?.name else "",
    promise: lot.pot.promised_for.map(week => "week {week}") else "",
  }
}

view ComingWeek(week: Week) {
  live kiln = kiln_of(week)
  live rows = arrivals.filter(lot => lot.week == week).map(row_for)
  live columns = [
    data_table.column("member", "Member", sortable: false),
    data_table.column("pots", "Arriving", sortable: false, cell_class: "wrap"),
    data_table.column("glaze_to_come", "To glaze", sortable: false),
    data_table.column("promise", "Promised", sortable: false),
  ]

  live table = data_table.table(@rows, row => "{row.member} {row.pots}", @columns)

  <section class="week">
    <header>
      <hgroup>
        <h3>"Week {week}"</h3>
        <p>{term_words.kiln_and_shelves(week)}</p>
      </hgroup>
      <svg
        viewBox="0 {y_of(@kiln.height)} {x_of(@kiln.width)} {-y_of(@kiln.height)}"
        width={4 * @kiln.width}
        role="img"
        aria-label="Its zones of heat"
      >
        <HeatMap stack={Stack.empty(@kiln, :open)}/>
      </svg>
    </header>
    <data_table.Table table={@table} label="Arriving in week {week}" cards={false}/>
  </section>
}

// A reload while the kiln heats skips its report, so this is the only place to read that week.
pub view PastWeeks(term: Term) {
  for account in term.accounts.reversed() {
    <section class="week">
      <h3>"Week {account.week}"</h3>
      <Reckoning account={account}/>
      <ul>
        for fired in account.results key fired.pot.id {
          pot = fired.pot.pot() else continue
          <li>
            "{pot.full_name()}: {fired.outcome.name}. {term_words.fate_report(pot, fired.outcome)}"
          </li>
        }
      </ul>
    </section>
  }
}
