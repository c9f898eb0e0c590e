import icons { Icon }
import widgets/tooltips
import ./rules/diary
import ./state/aim
import ./state/day
import ./state/keys
import ./state/presses
import ./state/sound
import ./views/census { Census }
import ./views/closing { Closing }
import ./views/crate { Crate }
import ./views/help { Help }
import ./views/inspector { Inspector }
import ./views/new_day { NewDay }
import ./views/polish { PolishButton }
import ./views/score { Score }
import ./views/shopper { ShopperNote }
import ./views/stage { Stage }
import ./words

// Every change to the saved day is checked against the one that the player was looking at.
claim never uses Storage.set except [day.save, sound.toggle]

// Every move goes through one of these, which refuse a press that comes too early in the day.
claim never uses diary.Diary.play except [aim.confirm, aim.shine]

view Page() {
  var is_choosing_stall = false
  var shows_help = false

  <main
    class="market"
    on.pointerdown={presses.note_down(event)}
    on.keydown={keys.press(event)}
    on.keyup={keys.release(event)}
  >
    <header class="sign">
      <h1>"Mice " <i>"in the"</i> " Oranges"</h1>
      <p class="muted">
        "Finish the pyramid, and make its mice as cheerful as you can, while shoppers buy from the bottom."
      </p>
      <Score/>
      if day.is_unreadable {
        <div class="alert warning unreadable" role="alert">
          {words.unreadable_save(day.has_older_save)}
        </div>
      }
      if day.diary.can_go_back() {
        <button class="last-day" on.click={day.go_back()}>
          <Icon name={icons.sunset}/>"Back to the last day"
        </button>
      }
    </header>
    <Stage/>
    <div class="counter">
      if day.game.is_over() {
        <Closing on.new_day={@is_choosing_stall = true}/>
      } else {
        <div class="choices"><Crate/><PolishButton/></div>
      }
    </div>
    <div class="notes">
      <Inspector/>
      <ShopperNote/>
      <Census/>
    </div>
    <footer class="menu">
      <button class="ghost" disabled={not day.can_undo} on.click={day.undo()}>
        <Icon name={icons.undo_2}/>"Undo"
      </button>
      <button class="ghost" on.click={@is_choosing_stall = true}>
        <Icon name={icons.sunrise}/>"New day"
      </button>
      <button class="ghost" on.click={@shows_help = true}>
        <Icon name={icons.book_open}/>"Help"
      </button>
      <button
        class="ghost icon"
        aria-label="Sound"
        data-tip="Sound"
        aria-pressed={sound.is_on}
        on.click={sound.toggle()}
      >
        <Icon name={if sound.is_on { icons.volume_2 } else { icons.volume_x }}/>
      </button>
    </footer>
    if @is_choosing_stall { <NewDay on.close={@is_choosing_stall = false}/> }
    if @shows_help { <Help on.close={@shows_help = false}/> }
    <tooltips.Tooltips/>
  </main>
}
