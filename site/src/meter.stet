// What firing the kiln now would earn, against the job's goals. With the heat hidden the player
// wants no help, so it gives only what the pots would be worth if they all came out well.
import ./commands
import ./rules/firing { fire }
import ./rules/score { Score, score, worth }
import ./studio

pub view Meter() {
  live goals = studio.job.goals
  live forecast: Score? = if commands.shows_heat { score(fire(studio.stack), @goals) } else { none }
  live points = @forecast?.points else studio.stack.parts.sum(worth)

  // The bar runs a little past the last goal.
  live full = (@goals.max() else 1) * 9 / 8

  <div class="meter">
    <p>
      <b>{@points}</b> if @forecast is none { " points loaded" } else { " points if fired" }
    </p>
    <div class="track">
      if @forecast is some(forecast) and forecast.spoiled > 0 {
        <p class="spoiled">"{forecast.spoiled} spoiled"</p>
      }
      <div class="fill" style.width="{min(100, @points * 100 / @full)}%"></div>
      for i, goal in @goals key i {
        <span
          class="goal"
          class.is-reached={@forecast is some(forecast) and i < forecast.stars}
          style.left="{goal * 100 / @full}%"
        >
          <small>{"★".repeat(i + 1)}</small> " {goal}"
        </span>
      }
    </div>
  </div>
}
