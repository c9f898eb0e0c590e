// The three rooms that the player can choose from.
import ../state/aim
import ../state/day
import ../words
import ./portrait { Portrait }

pub view Crate() {
  <div class="crate" role="group" aria-label="The crate">
    for slot, kind in day.game.crate key slot {
      <button
        class="plain choice"
        aria-pressed={slot == aim.slot and not aim.is_choosing_polish}
        on.click={aim.choose(slot)}
      >
        <Portrait kind={kind}/>
        <span>
          <strong>{words.title(kind)}</strong>
          <em>{words.wish(kind)}</em>
          <small>{words.scoring(kind)}</small>
        </span>
      </button>
    }
    <p class="rule">
      if aim.is_choosing_polish {
        "Pick an orange on the rim to polish."
      } else {
        {words.scoring(day.game.crate[aim.slot])}
      }
    </p>
  </div>
}
