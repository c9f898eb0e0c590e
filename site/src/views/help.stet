import widgets/dialog
import widgets/shortcuts
import ../rules/room { Kind }
import ../state/keys
import ../words
import ./portrait { Portrait }

pub view Help(on.close) {
  <dialog.Dialog class="help" aria-label="How to play" on.close={on.close()}>
    <div class="stack">
      <header class="row">
        <h2>"How to play"</h2>
        <button class="end" on.click={on.close()}>"Back to the tray"</button>
      </header>
      <p>
        <b>"Finish the pyramid with as much cheer as you can. "</b>
        "Each turn, settle a room from the crate on the tray, or in a dimple between four oranges. "
        "Wherever two touch, the mice nibble a door."
      </p>
      <p>
        <b>"Watch the hand. "</b>
        "Every few turns, a shopper buys an orange from the bottom. One line of fruit rolls down "
        "after it, ending with the highest orange that it held up, or the newest if there's a tie. "
        "The arrows show the order, and allow for the room that you're about to settle. "
        "They're blue in front of the heap, and white behind it."
      </p>
      <p>
        <b>"Think ahead. "</b>
        "Only the cheer at the end counts, and today's lookout may be tomorrow's cellar. "
        "For three stars, match Granny Pith, who has played the same day before you."
      </p>
      <ul>
        for kind in Kind.all {
          <li><Portrait kind={kind}/><p><b>"{words.title(kind)}: "</b>{words.scoring(kind)}</p></li>
        }
      </ul>
      <details>
        <summary>"Keys"</summary>
        <shortcuts.Sheet commands={keys.commands}/>
      </details>
    </div>
  </dialog.Dialog>
}
