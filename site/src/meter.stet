// What firing the kiln now would earn, or in a term its total then, against the goals. With the
// heat hidden the player wants no help, so it gives only what the pots would be worth if they all
// came out well.
import ./commands
import ./rules/firing { fire }
import ./rules/score { Score, score, worth }
import ./rules/term
import ./studio
import ./words { figure }

pub view Meter() {
  live forecast: Score? = if commands.shows_heat { if_fired() } else { none }
  live points = @forecast?.points else studio.stack.parts.sum(worth)

  <div class="meter">
    <p>
      <b>{figure(@points)}</b>
      if @forecast is none {
        " points loaded"
      } else if studio.round is :week(_) {
        " total if fired"
      } else {
        " points if fired"
      }
    </p>
    // One week's load can't be measured against a whole term's goals.
    if @forecast is not none or studio.round is :job(_) {
      <Track points={@points} forecast={@forecast}/>
    }
  </div>
}

fn if_fired() -> Score? {
  match studio.round {
    :job(job) => score(fire(studio.stack), job.goals)
    :week(_) => {
      after = try studio.term_if_fired
      week = try after.accounts.last()
      Score { points: after.total(), stars: after.stars(), spoiled: week.spoiled() }
    }
  }
}

view Track(points: Int, forecast: Score?) {
  live goals = match studio.round {
    :job(job) => job.goals
    :week(_) => term.goals
  }

  // The bar runs a little past the last goal.
  live full = (@goals.max() else 1) * 9 / 8

  <div class="track">
    if forecast is some(earned) and earned.spoiled > 0 {
      <p class="spoiled">"{earned.spoiled} spoiled"</p>
    }
    <div class="fill" style.width="{(points * 100 / @full).clamp(0, 100)}%"></div>
    for i, goal in @goals key i {
      <span
        class="goal"
        class.is-reached={forecast is some(earned) and i < earned.stars}
        style.left="{goal * 100 / @full}%"
      >
        <small>{"★".repeat(i + 1)}</small> " {goal}"
      </span>
    }
  </div>
}
