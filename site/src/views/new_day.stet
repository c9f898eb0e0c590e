import widgets/dialog
import ../rules/stall { Stall }
import ../state/day
import ../state/presses
import ../words

table blurb(stall: Stall) -> Str {
  :barrow => "Four storeys, and four kinds of room."
  :square => "Five storeys, with parlors and kitchens too."
  :arcade => "Six storeys, and more patient shoppers."
}

pub view NewDay(on.close) {
  <dialog.Dialog aria-label="New day" on.close={on.close()}>
    <div class="stack">
      <h2>"Where will the mice live today?"</h2>
      for stall in Stall.all {
        <button
          class="plain note stall"
          id={stall.name}
          on.click={if day.begin(stall, presses.of_click(event)) { on.close() }}
        >
          <Outline side={stall.side}/>
          <span>
            <strong>{stall.title}</strong>
            <span>{blurb(stall)}</span>
            if day.diary.best_at(stall) is some(best) {
              <span class="gain">"Best: {best.cheer} cheer {words.stars(best.stars)}"</span>
            }
          </span>
        </button>
      }
      if day.can_undo and not day.game.is_over() {
        <p class="muted">"Starting a new day ends the one that you're playing."</p>
      }
      <button on.click={on.close()}>"Back to the tray"</button>
    </div>
  </dialog.Dialog>
}

view Outline(side: Int) {
  <svg viewBox="-62 -102 124 114" aria-hidden="true">
    for layer in 0..side {
      for n in 0..side - layer {
        <circle cx={10 * (2 * n + layer - side + 1)} cy={-17 * layer} r="9.5" fill="#f58a12"/>
      }
    }
  </svg>
}
