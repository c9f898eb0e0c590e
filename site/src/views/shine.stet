// The button that shines the shopper's shoes, or says why it can't.
import icons { Icon }
import ../state/acting
import ../state/aim
import ../state/day
import ../state/presses
import ../words

pub view ShineButton() {
  <div class="shine">
    // If it were really disabled, it would lose the focus on every turn.
    <button
      class="small"
      aria-describedby="shine-caption"
      aria-disabled={not aim.can_shine}
      on.click={aim.shine(presses.of_click(event))}
    >
      <Icon name={icons.footprints}/>"Shine shoes"
    </button>
    <small id="shine-caption" class="muted">{caption()}</small>
  </div>
}

fn caption() -> Text {
  if day.game.shine_refusal() is some(refusal) { return words.why_no_shine(refusal) }
  if acting.is_fruit_moving { "Fruit is moving." } else { "One cloth for one more turn." }
}

// It goes inside a countdown, and twinkles at its corner.
pub view Sparkle() {
  if acting.sparkle.running {
    // Each shine starts the twinkle again.
    <span class="sparkle" key={day.game.cloths}><Icon name={icons.sparkles}/></span>
  }
}
