// The canvas, and the buttons that lie over it.
import browser
import icons { Icon }
import ../rules/spot { Spot }
import ../scene/layout
import ../scene/space { center_of }
import ../state/acting
import ../state/aim
import ../state/day
import ../state/frames
import ../state/pointer
import ../state/scenery
import ../state/turntable
import ../state/viewport
import ../townsfolk
import ../words
import ./shine { Sparkle }

live is_sale_hidden = not acting.is_fruit_moving
  and day.game.shopper is some(shopper)
  and is_center_hidden(shopper.target)

fn is_center_hidden(at: Spot) -> Bool {
  center = viewport.camera.project(center_of(at, day.game.heap.side))
  layout.is_hidden(scenery.pieces, viewport.camera, center)
}

pub view Stage() {
  <div class="stage">
    <canvas
      id="heap"
      class.aiming={aim.trial is not none}
      role="application"
      tabindex="0"
      aria-label="The heap of oranges. Up and Down choose a dimple, and Enter settles a room there. After C, they choose an orange and polish it. R looks in on each room."
      on.keydown.enter={aim.confirm(:key)}
      on.mount={await frames.animate(element)}
      on.pointerdown={pointer.press(event)}
      on.pointermove={pointer.move(event)}
      on.pointerup={pointer.lift(event)}
      on.pointerleave={pointer.leave(event)}
      on.pointercancel={pointer.cancel(event)}
      on.contextmenu={pointer.forget_press(event)}
    ></canvas>
    if day.game.shopper is some(shopper) {
      <div class="awning">
        <p class="reminder" aria-hidden="true">
          "{townsfolk.of(shopper).title} · {words.countdown(shopper.turns_left)}"
          <Sparkle/>
        </p>
        if @is_sale_hidden {
          <button on.click={turntable.face(shopper.target, day.game.heap.side)}>
            "Round the back"
          </button>
        }
      </div>
    }
    <div class="tools">
      <button class="peek" aria-pressed={turntable.is_peeking} on.click={turntable.toggle_peek()}>
        <Icon name={icons.eye}/>"Peek inside"
      </button>
      <button
        class="icon"
        aria-label="Turn left"
        data-tip="Turn left"
        on.click={turntable.turn_left()}
      >
        <Icon name={icons.rotate_cw}/>
      </button>
      <button
        class="icon"
        aria-label="Turn right"
        data-tip="Turn right"
        on.click={turntable.turn_right()}
      >
        <Icon name={icons.rotate_ccw}/>
      </button>
    </div>
  </div>
}
