// How a week brings the term to its total: what its pots earn, and each cost with its cause.
import ./rules/term { Account, promise_cost, unfairness_cost }
import ./term_words
import ./words { figure }

pub view Reckoning(account: Account) {
  <dl class="reckoning">
    if account.week > 1 {
      <Line amount={figure(account.total_before)}>"Before week {account.week}"</Line>
    }
    <Line amount="+{account.earned}">"Pots that come out well"</Line>
    for i, pot in account.late key i {
      <Line class="cost" amount={figure(-promise_cost)}>
        "{pot.full_name()}, promised for week {account.week}, isn't home"
      </Line>
    }
    for member in account.slighted {
      <Line class="cost" amount={figure(-unfairness_cost)}>
        "{member} is passed over two weeks running"
      </Line>
    }
    <Line class="total" amount={figure(account.total())}>"Total"</Line>
  </dl>
  <p class="turns">{term_words.turns(account)}</p>
}

view Line(amount: Str, children: view(), ...div) {
  <div ...><dt>children()</dt> <dd>{amount}</dd></div>
}
