// An orange, drawn round the origin with a radius of 1.
import browser
import math { tau }
import ../rules/room { Room }
import ../scene/camera { Angle, Camera, Point }
import ../scene/space { Vector }
import ./brush { Pen, disc, line, placed, scatter, stroke, trace_circle }
import ./interior
import ./mouse { Mouse }

// `seconds` keeps the mice moving.
pub fn paint(pen: Pen, room: Room, angle: Angle, seconds: F64) {
  rind(pen, room.number)

  // Each orange faces its own way, and turns with the tray.
  facing = Angle { ..angle, yaw: angle.yaw + tau * scatter(room.number) }
  crown = rind_point(facing, 0.0, 0.99)
  pores(pen, facing)
  on_rind(pen, crown, () => stalk(pen))
  if room.number % 3 == 0 { leaf(pen, crown, facing.yaw.sin()) }
  if room.kind == :hall {
    for n in 0..3 {
      on_rind(pen, rind_point(facing, tau * F64(n) / 3.0, 0.3), () => porthole(pen))
    }
  } else {
    // The big window always faces the player, so that a room can be told from any side.
    mouse = Mouse { number: room.number, seconds }
    placed(pen, 0.0, -0.04, 0.65, () => interior.paint(pen, room.kind, mouse))
  }
}

// A polished orange has a halo, a streak of light, and stars that twinkle in turn.
pub fn gleam(pen: Pen, seconds: F64) {
  for width in [0.12, 0.26] {
    trace_circle(pen, 0.0, 0.0, 1.04 + width / 2.0)
    stroke(pen, width, "#ffe45c80")
  }

  pen.begin_path()
  pen.arc(0, 0, 0.8, 3.45, 4.2)
  stroke(pen, 0.12, "#ffffff")
  for n, (x, y) in [(-0.62, -0.66), (0.86, 0.12), (-0.5, 0.74)] {
    placed(pen, x, y, 0.3 + 0.12 * (3.0 * seconds + 2.1 * F64(n)).cos(), () => star(pen))
  }
}

fn star(pen: Pen) {
  pen.fill_style = "#fffbe0"
  pen.begin_path()
  pen.move_to(0, -1)
  for (x, y) in [(1.0, 0.0), (0.0, 1.0), (-1.0, 0.0), (0.0, -1.0)] {
    pen.quadratic_curve_to(0, 0, x, y)
  }

  pen.fill()
}

fn rind(pen: Pen, number: Int) {
  hue = 26 + number * 5 % 8
  shading = pen.create_radial_gradient(-0.35, -0.45, 0.05, -0.1, -0.15, 1.2)
  shading.add_color_stop(0, "hsl({hue + 11} 100% 70%)")
  shading.add_color_stop(0.45, "hsl({hue + 2} 100% 54%)")
  shading.add_color_stop(0.82, "hsl({hue - 5} 94% 45%)")
  shading.add_color_stop(1, "hsl({hue - 11} 88% 33%)")
  pen.fill_style = shading
  trace_circle(pen, 0.0, 0.0, 1.0)
  pen.fill()
  stroke(pen, 0.025, "#7a2f0a99")
}

// Where a point on the rind shows. `height` runs from -1 at the bottom to 1 at the stalk.
fn rind_point(facing: Angle, longitude: F64, height: F64) -> Point {
  girth = (1.0 - height * height).sqrt()
  close_up = Camera { angle: facing, origin: Point { x: 0.0, y: 0.0 }, scale: 1.0 }
  close_up.project(Vector { x: girth * longitude.cos(), y: girth * longitude.sin(), z: height })
}

// Paints a small detail, which flattens as it nears the orange's edge.
fn on_rind(pen: Pen, point: Point, detail: fn()) {
  if point.depth < 0.2 { return }
  outward = point.y.atan2(point.x)
  placed(pen, point.x * 0.97, point.y * 0.97, 1.0, () => {
    pen.rotate(outward)
    pen.scale(point.depth, 1)
    pen.rotate(-outward)
    detail()
  })
}

fn pores(pen: Pen, facing: Angle) {
  pen.fill_style = "#b8480a45"
  pen.begin_path()
  for n in 0..36 {
    // Steps of the golden angle spread the pores evenly.
    point = rind_point(facing, 2.4 * F64(n), 0.92 - F64(n) / 22.0)
    if point.depth > 0.25 { pen.rect(point.x, point.y, 0.035, 0.035) }
  }

  pen.fill()
}

fn porthole(pen: Pen) {
  disc(pen, 0.0, 0.0, 0.17, "#7c3410")
  stroke(pen, 0.05, "#ffe2a6")
  line(pen, [(-0.16, 0.0), (0.16, 0.0), (0.0, 0.0), (0.0, -0.16), (0.0, 0.16)], 0.03, "#ffe2a6")
}

fn stalk(pen: Pen) {
  disc(pen, 0.0, 0.0, 0.1, "#5f8a2e")
  disc(pen, 0.0, 0.0, 0.045, "#3d5418")
}

fn leaf(pen: Pen, root: Point, lean: F64) {
  placed(pen, root.x, root.y, 1.0, () => {
    pen.rotate(lean * 1.2)
    pen.fill_style = "#3f8f45"
    pen.begin_path()
    pen.move_to(0, 0)
    pen.quadratic_curve_to(-0.28, -0.25, 0, -0.56)
    pen.quadratic_curve_to(0.28, -0.25, 0, 0)
    pen.fill()
    line(pen, [(0.0, 0.0), (0.0, -0.42)], 0.025, "#9ed17a")
  })
}
