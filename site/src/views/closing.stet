// Takes the crate's place when the pyramid is finished.
import ../rules/goals
import ../state/day
import ../state/presses
import ../words

table verdict(stars: Int) -> Str {
  0    => "A roof over every head"
  1    => "A snug little hamlet"
  2    => "The talk of the market"
  else => "The finest village in fruit"
}

pub view Closing(on.new_day) {
  reached = day.game.cheer()
  stars = goals.stars(day.star_goals, reached)

  <section class="closing" aria-label="The day is done" tabindex="-1" autofocus>
    <span class="stars" role="img" aria-label="{stars} of 3 stars">{words.stars(stars)}</span>
    <div>
      <h2>{verdict(stars)}</h2>
      <p>
        "You reached {reached} cheer. Granny Pith played this day too, and reached {day.star_goals[2]}."
      </p>
    </div>
    <footer class="row">
      <button on.click={day.start_over(presses.of_click(event))}>"Try this day again"</button>
      <button class="primary" on.click={on.new_day()}>"Another day"</button>
    </footer>
  </section>
}
