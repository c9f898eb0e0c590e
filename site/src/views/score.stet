import icons { Icon }
import ../state/day

pub view Score() {
  live reached = day.game.cheer()

  <section class="score" aria-label="Score">
    <p class="total"><strong id="cheer">"{@reached}"</strong> " cheer"</p>
    <p id="missing" class="muted">
      "{day.game.heap.missing().with_noun("place", "places")} to fill"
    </p>
    <div class="meter">
      <div class="fill" style.width="{percent_of_meter(@reached)}%"></div>
      for i, goal in day.star_goals key i {
        <span
          class="goal"
          class.earned={@reached >= goal}
          style.left="{percent_of_meter(goal)}%"
          role="img"
          aria-label="Star {i + 1} at {goal} cheer"
        >
          <Icon name={icons.star}/>
          "{goal}"
        </span>
      }
    </div>
  </section>
}

// The last star comes a little before the end of the meter.
fn percent_of_meter(cheer: Int) -> Int { min(95 * cheer / day.star_goals[2], 100) }
