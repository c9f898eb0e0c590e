// A mouse. Its head is centered on the origin, with a radius of about 1.
import browser
import ./brush { Pen, disc, ink, line, oval, placed, polygon, scatter, stroke }

const furs: List<Text> = ["#cfc6c0", "#fbf3ea", "#c99d78", "#aaa6b3", "#e6c9a2"]
const pink = "#f29aa2"

// `number` picks the mouse's fur, and keeps it out of step with its neighbors.
pub data Mouse { number: Int, seconds: F64 }

pub fn Mouse.fur(self) -> Text { furs[@number % furs.size] }

// This swings between -1 and 1.
pub fn Mouse.sway(self, speed: F64) -> F64 { (@seconds * speed + 6.0 * scatter(@number)).sin() }

pub fn Mouse.stand(self, pen: Pen, x: F64, y: F64, size: F64, clothes: Str) {
  placed(pen, x, y, size, () => {
    pen.begin_path()
    pen.move_to(-0.6, 2.2)
    pen.bezier_curve_to(-2.2, 2.4, -1.1, 1.1, -1.9 + 0.3 * @sway(2.0), 0.7)
    stroke(pen, 0.17, pink)
    oval(pen, 0.0, 1.6, 0.9, 1.05, clothes)
    for side in [-1.0, 1.0] {
      oval(pen, side * 0.45, 2.6, 0.36, 0.17, pink)
      disc(pen, side * 0.62, 1.35, 0.23, @fur())
    }

    pen.rotate(0.1 * @sway(1.3))
    @head(pen, are_eyes_shut: @sway(1.1) > 0.995)
  })
}

pub fn Mouse.head(self, pen: Pen, are_eyes_shut: Bool = false) {
  fur = @fur()
  for side in [-1.0, 1.0] {
    disc(pen, side * 0.88, -0.8, 0.66, fur)
    disc(pen, side * 0.88, -0.78, 0.43, pink)
  }

  oval(pen, 0.0, 0.0, 1.02, 0.86, fur)
  for side in [-1.0, 1.0] {
    if are_eyes_shut {
      line(pen, [(side * 0.24, -0.04), (side * 0.42, 0.06), (side * 0.6, -0.04)], 0.1, ink)
    } else {
      disc(pen, side * 0.4, -0.04, 0.145, ink)
    }

    line(pen, [(side * 1.3, 0.2), (side * 0.55, 0.38), (side * 1.25, 0.6)], 0.045, "#43230f88")
  }

  oval(pen, 0.0, 0.35, 0.19, 0.14, "#e5657a")
}

// A mouse that's leaving a sold room, by hanging from a leaf.
pub fn Mouse.float(self, pen: Pen) {
  pen.rotate(0.25 * @sway(5.0))
  line(pen, [(-2.5, -3.0), (0.0, 1.6), (2.5, -3.0)], 0.08, ink)
  oval(pen, 0.0, -3.2, 2.7, 0.95, "#3f8f45")
  line(pen, [(-2.3, -3.15), (0.0, -3.35), (3.1, -3.1)], 0.14, "#9ed17a")
  @stand(pen, 0.0, 0.0, 1.0, "#d8433b")
}

// A mouse that's rubbing the orange at the origin, whose radius is 1. It pops up from the tray as
// `size` goes from 0 to 1.
pub fn Mouse.rub(self, pen: Pen, size: F64) {
  (across, down) = ((17.0 * @seconds).cos(), (17.0 * @seconds).sin())
  placed(pen, -0.95, 1.05, size, () => {
    (x, y) = (0.72 + 0.17 * across, -0.9 + 0.24 * down)
    placed(pen, x, y, 0.34, () => {
      pen.rotate(0.35 * across)
      polygon(
        pen,
        [(-0.9, -0.8), (0.1, -1.0), (1.0, -0.7), (0.8, 1.1), (0.0, 0.8), (-1.0, 1.0)],
        "#bfe3f5",
      )
      pen.close_path()
      stroke(pen, 0.12, "#3d7fa8")
      for stripe in [-0.35, 0.35] {
        line(pen, [(-0.85, stripe), (0.85, stripe)], 0.16, "#ffffff")
      }
    })

    line(pen, [(0.1, -0.55), (x, y)], 0.13, @fur())
    disc(pen, x, y, 0.1, pink)
    @stand(pen, 0.04 * across, -0.95 + 0.03 * down, 0.35, "#2f7d5b")
  })
}
