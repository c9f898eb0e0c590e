import widgets/dialog
import widgets/shortcuts
import ../rules/game { max_cloths, morning_cloths }
import ../rules/room { Kind }
import ../state/keys
import ../words
import ./portrait { Portrait }

pub view Help(on.close) {
  <dialog.Dialog class="help" aria-label="How to play" on.close={on.close()}>
    <div class="stack">
      <header class="row">
        <h2>"How to play"</h2>
        <button class="end" on.click={on.close()}>"Back to the tray"</button>
      </header>
      <p>
        <b>"Finish the pyramid with as much cheer as you can. "</b>
        "Each turn, settle a room from the crate on the tray, or in a dimple between four oranges. "
        "Wherever two touch, the mice nibble a door."
      </p>
      <p>
        <b>"Watch the hand. "</b>
        "Every few turns, a shopper buys an orange from the bottom. One line of fruit rolls down "
        "after it, ending with the highest orange that it held up, or the newest if there's a tie. "
        "The arrows show the order, and allow for the room that you're about to settle. "
        "They're blue in front of the heap, and white behind it."
      </p>
      <p>
        <b>"Tempt the shopper. "</b>
        "Press Polish, and spend a cloth on any other orange on the rim of the bottom layer. "
        "They'll buy that one instead, and its bubble says how much better or worse that is. "
        "It takes no turn, but each shopper can be tempted only once, and never away from a kitchen."
      </p>
      <p>
        <b>"Keep them waiting. "</b>
        "Shine shoes spends a cloth to make the shopper wait one more turn, without taking yours, "
        "so long as they can still buy before the pyramid is finished."
      </p>
      <p>
        <b>"Mind your cloths. "</b>
        "Every morning has {morning_cloths}. When an unpolished room is sold that's neither a hall "
        "nor a kitchen, its mice leave another, unless you already have {max_cloths}. "
        "Spare cloths score nothing."
      </p>
      <p>
        <b>"Think ahead. "</b>
        "Only the cheer at the end counts, and today's lookout may be tomorrow's cellar. "
        "For three stars, match Granny Pith, who has played the same day before you, but never shines shoes."
      </p>
      <ul>
        for kind in Kind.all {
          <li><Portrait kind={kind}/><p><b>"{words.title(kind)}: "</b>{words.scoring(kind)}</p></li>
        }
      </ul>
      <details>
        <summary>"Keys"</summary>
        <shortcuts.Sheet commands={keys.commands}/>
      </details>
    </div>
  </dialog.Dialog>
}
