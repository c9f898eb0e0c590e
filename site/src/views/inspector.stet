// Describes the room that the player is pointing at, or is about to settle.
import icons { Icon }
import ../rules/cheer
import ../rules/heap { Heap }
import ../rules/spot { Spot }
import ../state/aim
import ../state/day
import ../state/presses
import ../words
import ./portrait { Portrait }

pub view Inspector() {
  <section class="note inspector" aria-label="Room">
    <div class="about" aria-live="polite">
      if aim.focus is some(at) and aim.outlook.heap.has(at) {
        <About heap={aim.outlook.heap} at={at}/>
      } else if day.game.is_over() {
        <p class="muted">"Point at a room to look in on it."</p>
      } else if aim.is_choosing_polish {
        <p>
          <b>"Pick an orange to polish. "</b>
          "Each bubble says how much better or worse its sale would be than the present one. "
          "The white ones are round the back."
        </p>
      } else {
        <p>
          <b>"Pick a room, then a dimple. "</b>
          "Each bubble says what the room would add there right now. "
          "Drag to turn the tray, since some may be round the back."
        </p>
      }
    </div>
    if not day.game.is_over() {
      noun = if aim.is_choosing_polish { "orange" } else { "dimple" }
      <footer>
        <button
          class="icon"
          aria-label="Previous {noun}"
          data-tip="Previous {noun}"
          on.click={aim.step(-1)}
        >
          <Icon name={icons.chevron_left}/>
        </button>
        <button class="icon" aria-label="Next {noun}" data-tip="Next {noun}" on.click={aim.step(1)}>
          <Icon name={icons.chevron_right}/>
        </button>
        if aim.is_choosing_polish {
          <Confirm label="Polish this one" gain={aim.trial?.sale_gain_over(day.game)}/>
        } else {
          <Confirm
            id="settle"
            label="Settle here"
            gain={aim.trial.map(it => it.cheer() - day.game.cheer())}
          />
        }
      </footer>
    }
  </section>
}

// Makes the move that's being tried. `gain` is none while there isn't one.
view Confirm(label: Str, gain: Int?, ...button) {
  <button
    class="primary"
    disabled={gain is none}
    on.click={aim.confirm(presses.of_click(event))}
    ...
  >
    {label}
    if gain is some(change) { " {words.signed(change)}" }
  </button>
}

view About(heap: Heap, at: Spot) {
  room = heap.rooms.get(at) else return
  now = cheer.of_room(heap, at)
  later = cheer.of_room(heap.filled_with_halls(), at)

  <Portrait kind={room.kind}/>
  <div>
    <h2>"{words.title(room.kind)}: {now} cheer"</h2>
    <p class="muted">
      "Storey {cheer.storey(at)} · {heap.doors(at).size.with_noun("door", "doors")}"
    </p>
    <p>{words.reason(heap, at)}</p>
    if later != now {
      <p class.gain={later > now} class.loss={later < now}>
        "Worth {later} here in the full pyramid."
      </p>
    }
  </div>
}
