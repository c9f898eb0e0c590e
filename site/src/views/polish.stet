// The button that begins the choosing of a polish, or says why there can be none.
import icons { Icon }
import ../state/acting
import ../state/aim
import ../state/day
import ../words

pub view PolishButton() {
  // If it were really disabled, it would lose the focus on every turn.
  <button
    id="polish"
    class="plain choice"
    aria-pressed={aim.is_choosing_polish}
    aria-disabled={not aim.can_polish}
    on.click={aim.toggle_polish()}
  >
    <Icon name={icons.sparkles}/>
    <strong>"Polish"</strong>
    <b>{day.game.cloths.with_noun("cloth", "cloths")}</b>
    <small>{caption()}</small>
  </button>
}

fn caption() -> Text {
  if day.game.polish_refusal() is some(refusal) { return words.why_no_polish_briefly(refusal) }
  if acting.is_fruit_moving { return "Fruit is moving" }
  if aim.is_choosing_polish { "Press to cancel" } else { "Tempts the shopper" }
}
