// What a mouse, a finger or a pen does on the canvas.
import extra/gestures
import ../rules/spot { Spot }
import ../scene/camera { Point }
import ../scene/picking
import ./acting
import ./aim
import ./presses { Press }
import ./scenery
import ./turntable
import ./viewport

var pointers = gestures.Pointers.new()
var clicks = gestures.Taps.new()

live under_mouse = if aim.mouse is some(point) { spot_under(point) } else { none }

pub fn press(event: PointerEvent) { @pointers.press(event) }

pub fn move(event: PointerEvent) {
  if @pointers.move(event) is some(motion) {
    turntable.drag(motion.dx, motion.dy)
  } else if @pointers.count() == 0 and not event.touch {
    point_with(event)
  }
}

pub fn lift(event: PointerEvent) {
  is_tap = @pointers.lift(event) and event.button == 0
  if is_tap { tap(event) }
  if is_mouse(event) { point_with(event) }
}

pub fn leave(event: PointerEvent) {
  if is_mouse(event) { aim.point_at(none) }
}

pub fn cancel(event: PointerEvent) { @pointers.cancel(event) }

// The browser's menu may take the release of the button that opened it.
pub fn forget_press(event: PointerEvent) {
  if is_mouse(event) { @pointers = gestures.Pointers.new() }
}

// The heap can change or turn under a mouse that's lying still, and no event says so.
pub fn follow_mouse() {
  if aim.mouse is none or @pointers.count() > 0 { return }
  if @under_mouse != aim.focus { aim.point_at(@under_mouse, with_mouse: aim.mouse) }
}

// Every tap goes to the aim, except a double click's second. The aim refuses a move if it's early.
fn tap(event: PointerEvent) {
  ended = presses.of_release(event)
  if is_second_click(event, ended) { return }
  aim.tap(spot_under(position_of(event)), ended)
}

// With reduced motion, a new dimple can come under the mouse in the middle of a double click.
fn is_second_click(event: PointerEvent, ended: Press) -> Bool {
  // A second tap is how a finger makes its move.
  if not is_mouse(event) { return false }

  // A click that's too early for a move isn't counted, so it doesn't make the next one a double.
  if presses.is_early(ended) { return false }
  @clicks.is_double(event)
}

fn point_with(event: PointerEvent) {
  point = position_of(event)
  aim.point_at(spot_under(point), with_mouse: if is_mouse(event) { point } else { none })
}

fn is_mouse(event: PointerEvent) -> Bool { not event.touch and not event.pen }

fn position_of(event: PointerEvent) -> Point { Point { x: event.x, y: event.y } }

fn spot_under(point: Point) -> Spot? {
  // While a turn is acted out, oranges aren't drawn at their own spots.
  if acting.is_fruit_moving { return none }
  picking.spot_under(scenery.pieces, viewport.camera, point, focus: aim.focus)
}
