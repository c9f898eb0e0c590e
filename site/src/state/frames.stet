// The frame loop, which moves everything along and paints the canvas.
import browser
import ../paint/picture { Picture }
import ./acting
import ./aim
import ./day
import ./pointer
import ./popups
import ./scenery
import ./turntable
import ./viewport

// While only the mice are moving, the canvas is painted just this often, to spare the battery.
const idle_frame_rate = 20.0

var hour = scenery.hour
var idle_seconds = 0.0
var is_blank = false

pub fn animate(canvas: HTMLCanvasElement) {
  pen = canvas.get_context("2d") else return

  // After its graphics restart, the browser gives the canvas back empty.
  canvas.on_contextrestored(_ => @is_blank = true)
  var painted: Picture? = none
  var last_frame = await Window.next_frame()
  loop {
    if fit(canvas) { @is_blank = true }
    wanted = current_picture()
    if @is_blank or wanted != painted {
      (across, down) = (F64(canvas.width) / wanted.width, F64(canvas.height) / wanted.height)
      pen.set_transform(across, 0, 0, down, 0, 0)
      wanted.paint(pen)
      painted = wanted
      @is_blank = false
    }

    // A hidden tab gets no frames, so a long gap counts as a short one.
    now = await Window.next_frame()
    advance(min(now - last_frame, 250.0) / 1000.0)
    last_frame = now
  }
}

// Gives the canvas a pixel for each of the screen's, up to two for a CSS pixel. Returns true if
// that changed its size, which wipes it.
fn fit(canvas: HTMLCanvasElement) -> Bool {
  viewport.resize(canvas.client_width, canvas.client_height)
  density = min(window.device_pixel_ratio, 2.0)
  across = (viewport.width * density).to_int_clamped(1, 8192)
  down = (viewport.height * density).to_int_clamped(1, 8192)
  if canvas.width == across and canvas.height == down { return false }
  canvas.width = across
  canvas.height = down
  true
}

fn advance(elapsed: F64) {
  // With reduced motion, the mice keep still, and everything else skips ahead to its end.
  is_still = Window.matches_media("(prefers-reduced-motion: reduce)")
  if not is_still { @idle_seconds += elapsed }
  seconds = if is_still { 60.0 } else { elapsed }
  acting.advance(seconds)
  popups.advance(seconds)
  share = 1.0 - (-7.0 * seconds).exp()
  turntable.glide(share)
  @hour = turntable.approach(@hour, scenery.hour, share)
  pointer.follow_mouse()
}

fn current_picture() -> Picture {
  Picture {
    width: viewport.width,
    height: viewport.height,
    camera: viewport.camera,
    side: day.game.heap.side,
    pieces: scenery.pieces,
    chute: scenery.chute,
    popups: popups.changes,
    popup_age: popups.age,
    focus: aim.focus,
    is_finished: day.game.is_over() and not acting.is_fruit_moving,
    hour: @hour,
    seconds: (@idle_seconds * idle_frame_rate).floor() / idle_frame_rate,
  }
}
