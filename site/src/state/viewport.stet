// The canvas's size in CSS pixels, and the camera that frames the heap in it.
import ../scene/camera { Camera }
import ./day
import ./turntable

pub var width = 800.0
pub var height = 600.0

pub live camera =
  Camera(turntable.angle, day.game.heap.side, @width, @height, spread: turntable.spread)

pub fn resize(across: Int, down: Int) {
  @width = max(F64(across), 1.0)
  @height = max(F64(down), 1.0)
}
