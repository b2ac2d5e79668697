// Where each member's pots have ended up.
import fields
import extra/data_table
import ./rules/arrivals { members }
import ./rules/term { Term }

data Row { member: Text, home: Int, lost: Int, waiting: Int }
Row is fields.Fields

pub view Tally(term: Term) {
  live rows = members.map(member => Row {
    member,
    home: term.count(member, :home),
    lost: term.count(member, :lost),
    waiting: term.count(member, :waiting),
  })

  live columns = [
    data_table.column("member", "Member"), data_table.column("home", "Home"),
    data_table.column("lost", "Lost"), data_table.column("waiting", "Waiting"),
  ]

  live table = data_table.table(@rows, row => row.member, @columns)

  <section class="tally">
    <p>
      "{@rows.sum(row => row.home).with_noun("pot", "pots")} home, "
      "{@rows.sum(row => row.lost)} lost and {@rows.sum(row => row.waiting)} waiting."
    </p>
    <data_table.Table table={@table} label="Each member's pots" cards={false}/>
  </section>
}
