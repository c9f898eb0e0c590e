// The button that takes up a cloth, or says why it can't.
import icons { Icon }
import ../state/aim
import ../state/day
import ../words

pub view PolishButton() {
  // If it were really disabled, it would lose the focus on every turn.
  <button
    id="polish"
    class="plain"
    aria-pressed={aim.has_cloth}
    aria-disabled={not aim.can_take_cloth}
    on.click={aim.toggle_cloth()}
  >
    <Icon name={icons.sparkles}/>
    <strong>"Polish"</strong>
    <b>{day.game.cloths.with_noun("cloth", "cloths")}</b>
    <small>{caption()}</small>
  </button>
}

fn caption() -> Text {
  if day.game.polish_refusal() is some(refusal) { return words.why_no_polish_briefly(refusal) }
  if day.acting is not none { return "Fruit is moving" }
  if aim.has_cloth { "Press to cancel" } else { "Tempts the shopper" }
}
