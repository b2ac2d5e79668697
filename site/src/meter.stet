// What the pots in the kiln would earn if they all came out well, against the job's goals.
import ./rules/score { worth }
import ./studio

pub view Meter() {
  live points = studio.stack.parts.sum(worth)
  live goals = studio.job.goals

  // The bar runs a little past the last goal.
  live full = (@goals.max() else 1) * 9 / 8

  <div class="meter">
    <p><b>{@points}</b> " points loaded"</p>
    <div class="track">
      <div class="fill" style.width="{min(100, @points * 100 / @full)}%"></div>
      for i, goal in @goals key i {
        <span class="goal" class.is-reached={@points >= goal} style.left="{goal * 100 / @full}%">
          <small>{"★".repeat(i + 1)}</small> " {goal}"
        </span>
      }
    </div>
  </div>
}
