// The door between two rooms, which is a nibbled hole with lamplight in it.
import browser
import math { tau }
import ../scene/camera { Camera, Point }
import ./brush { Pen, disc, line, placed, stroke }
import ./mouse { Mouse }

// `a` and `b` are the rooms' centers. Only the hole in the farther room faces the player.
pub fn paint(pen: Pen, camera: Camera, a: Point, b: Point) {
  (far, near) = if a.depth < b.depth { (a, b) } else { (b, a) }
  (across, down, forward) =
    (near.x - far.x, near.y - far.y, (near.depth - far.depth) * camera.scale)
  length = across.hypot(down).hypot(forward)
  radius = camera.orange_radius()
  placed(pen, far.x, far.y, radius, () => {
    pen.rotate(down.atan2(across))
    placed(pen, 0.98 * across.hypot(down) / length, 0.0, 0.21, () => hole(pen, forward / length))
  })
}

// `facing` is 1 for a hole that's seen head on, and 0 for one that's seen from the side.
fn hole(pen: Pen, facing: F64) {
  pen.scale(max(facing, 0.35), 1)
  pen.fill_style = "#a8470f"
  pen.begin_path()
  for bite in 0..9 {
    turn = tau * F64(bite) / 9.0
    pen.arc(0.9 * turn.cos(), 0.9 * turn.sin(), 0.34, turn - 1.5, turn + 1.5)
  }

  pen.fill()
  disc(pen, 0.0, 0.0, 0.88, "#ffe98f")
}

// When the heap is spread out, a door is drawn as a passage between its rooms.
pub fn passage(pen: Pen, camera: Camera, a: Point, b: Point) {
  line(pen, [(a.x, a.y), (b.x, b.y)], 0.06 * camera.scale, "#ffedc299")
}

// The passages of the room that's pointed at are lit, and mice run to and fro in them.
pub fn busy_passage(pen: Pen, camera: Camera, a: Point, b: Point, runner: Mouse) {
  line(pen, [(a.x, a.y), (b.x, b.y)], 0.3 * camera.scale, "#a8470f")
  stroke(pen, 0.23 * camera.scale, "#fff27a")
  share = 0.5 + 0.4 * runner.sway(1.5)
  (x, y) = (a.x + (b.x - a.x) * share, a.y + (b.y - a.y) * share)
  placed(pen, x, y, 0.13 * camera.scale, () => runner.head(pen))
}
