// The canvas, its frames and its gestures.
import browser
import icons { Icon }
import extra/gestures
import ../paint/picture { Picture }
import ../rules/spot { Spot }
import ../scene/camera { Camera, Point }
import ../scene/layout
import ../scene/picking
import ../scene/space { center_of }
import ../state/acting
import ../state/aim
import ../state/day
import ../state/popups
import ../state/presses
import ../state/scenery
import ../state/turntable
import ../townsfolk
import ../words
import ./shine { Sparkle }

// While only the mice are moving, the canvas is painted just this often, to spare the battery.
const idle_frame_rate = 20.0

var width = 800.0
var height = 600.0
var hour = scenery.hour
var idle_seconds = 0.0
var is_blank = false
var pointers = gestures.Pointers.new()
var clicks = gestures.Taps.new()

live camera = Camera(turntable.angle, day.game.heap.side, @width, @height, spread: turntable.spread)
live under_mouse = if aim.mouse is some(point) { spot_under(point.x, point.y) } else { none }

live is_sale_hidden = not acting.is_fruit_moving
  and day.game.shopper is some(shopper)
  and layout.is_hidden(
    scenery.pieces,
    @camera,
    @camera.project(center_of(shopper.target, day.game.heap.side)),
  )

fn animate(canvas: HTMLCanvasElement) {
  pen = canvas.get_context("2d") else return

  // After its graphics restart, the browser gives the canvas back empty.
  canvas.on_contextrestored(_ => @is_blank = true)
  var painted: Picture? = none
  var last_frame = await Window.next_frame()
  loop {
    if fit(canvas) { @is_blank = true }
    wanted = current_picture()
    if @is_blank or wanted != painted {
      pen.set_transform(F64(canvas.width) / @width, 0, 0, F64(canvas.height) / @height, 0, 0)
      wanted.paint(pen)
      painted = wanted
      @is_blank = false
    }

    // A hidden tab gets no frames, so a long gap counts as a short one.
    now = await Window.next_frame()
    advance(min(now - last_frame, 250.0) / 1000.0)
    last_frame = now
  }
}

// Gives the canvas a pixel for each of the screen's, up to two for a CSS pixel. Returns true if
// that changed its size, which wipes it.
fn fit(canvas: HTMLCanvasElement) -> Bool {
  @width = max(F64(canvas.client_width), 1.0)
  @height = max(F64(canvas.client_height), 1.0)
  density = min(window.device_pixel_ratio, 2.0)
  across = (@width * density).to_int_clamped(1, 8192)
  down = (@height * density).to_int_clamped(1, 8192)
  if canvas.width == across and canvas.height == down { return false }
  canvas.width = across
  canvas.height = down
  true
}

fn advance(elapsed: F64) {
  // With reduced motion, the mice keep still, and everything else skips ahead to its end.
  is_still = Window.matches_media("(prefers-reduced-motion: reduce)")
  if not is_still { @idle_seconds += elapsed }
  seconds = if is_still { 60.0 } else { elapsed }
  acting.advance(seconds)
  popups.advance(seconds)
  share = 1.0 - (-7.0 * seconds).exp()
  turntable.glide(share)
  @hour = turntable.approach(@hour, scenery.hour, share)
  follow_mouse()
}

// The heap can change or turn under a mouse that's lying still, and no event says so.
fn follow_mouse() {
  if aim.mouse is none or @pointers.count() > 0 { return }
  if @under_mouse != aim.focus { aim.point_at(@under_mouse, with_mouse: aim.mouse) }
}

fn current_picture() -> Picture {
  Picture {
    width: @width,
    height: @height,
    camera: @camera,
    side: day.game.heap.side,
    pieces: scenery.pieces,
    chute: scenery.chute,
    popups: popups.changes,
    popup_age: popups.age,
    focus: aim.focus,
    is_finished: day.game.is_over() and not acting.is_fruit_moving,
    hour: @hour,
    seconds: (@idle_seconds * idle_frame_rate).floor() / idle_frame_rate,
  }
}

fn move_pointer(event: PointerEvent) {
  if @pointers.move(event) is some(motion) {
    turntable.drag(motion.dx, motion.dy)
  } else if @pointers.count() == 0 and not event.touch {
    point_with(event)
  }
}

fn lift_pointer(event: PointerEvent) {
  if @pointers.lift(event) and event.button == 0 {
    press = presses.of_release(event)

    // With reduced motion, a new dimple can come under the mouse in the middle of a double click.
    // A click that's too early for a move doesn't make the next one a double.
    is_double = is_mouse(event) and not presses.is_early(press) and @clicks.is_double(event)
    if not is_double { aim.tap(spot_under(event.x, event.y), press) }
  }

  if is_mouse(event) { point_with(event) }
}

// The browser's menu may take the release of the button that opened it.
fn forget_press(event: PointerEvent) {
  if is_mouse(event) { @pointers = gestures.Pointers.new() }
}

fn point_with(event: PointerEvent) {
  mouse = if is_mouse(event) { Point { x: event.x, y: event.y } } else { none }
  aim.point_at(spot_under(event.x, event.y), with_mouse: mouse)
}

fn is_mouse(event: PointerEvent) -> Bool { not event.touch and not event.pen }

fn spot_under(x: F64, y: F64) -> Spot? {
  // While a turn is acted out, oranges aren't drawn at their own spots.
  if acting.is_fruit_moving { return none }
  picking.spot_under(scenery.pieces, @camera, Point { x, y }, focus: aim.focus)
}

pub view Stage() {
  <div class="stage">
    <canvas
      id="heap"
      class.aiming={aim.trial is not none}
      role="application"
      tabindex="0"
      aria-label="The heap of oranges. Up and Down choose a dimple, and Enter settles a room there. After C, they choose an orange and polish it. R looks in on each room."
      on.keydown.enter={aim.confirm(:key)}
      on.mount={await animate(element)}
      on.pointerdown={@pointers.press(event)}
      on.pointermove={move_pointer(event)}
      on.pointerup={lift_pointer(event)}
      on.pointerleave={if is_mouse(event) { aim.point_at(none) }}
      on.pointercancel={@pointers.cancel(event)}
      on.contextmenu={forget_press(event)}
    ></canvas>
    if day.game.shopper is some(shopper) {
      <div class="awning">
        <p class="reminder" aria-hidden="true">
          "{townsfolk.of(shopper).title} · {words.countdown(shopper.turns_left)}"
          <Sparkle/>
        </p>
        if @is_sale_hidden {
          <button on.click={turntable.face(shopper.target, day.game.heap.side)}>
            "Round the back"
          </button>
        }
      </div>
    }
    <div class="tools">
      <button class="peek" aria-pressed={turntable.is_peeking} on.click={turntable.toggle_peek()}>
        <Icon name={icons.eye}/>"Peek inside"
      </button>
      <button
        class="icon"
        aria-label="Turn left"
        data-tip="Turn left"
        on.click={turntable.turn_left()}
      >
        <Icon name={icons.rotate_cw}/>
      </button>
      <button
        class="icon"
        aria-label="Turn right"
        data-tip="Turn right"
        on.click={turntable.turn_right()}
      >
        <Icon name={icons.rotate_ccw}/>
      </button>
    </div>
  </div>
}
