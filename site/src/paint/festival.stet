// The mice celebrate a finished pyramid.
import browser
import math { tau }
import ./brush { Pen, cream, disc, line, placed, polygon, scatter }

const spark_colors: List<Text> = ["#ffd45e", "#ff8fb1", "#9be3e0", "#ffffff"]

pub fn fireworks(pen: Pen, width: F64, height: F64, seconds: F64) {
  for rocket, color in spark_colors {
    cycles = seconds / 2.4 + 0.27 * F64(rocket)
    age = cycles.floor_mod(1.0)
    launch = 4 * cycles.floor().to_int_clamped(0, 1_000_000) + rocket

    // They burst to either side of the heap.
    x = 0.08 + 0.6 * F64(rocket % 2) + 0.24 * scatter(launch)
    y = 0.2 + 0.2 * scatter(-launch) + 0.03 * age * age
    placed(pen, x * width, y * height, 0.13 * height, () => burst(pen, age, color))
  }
}

fn burst(pen: Pen, age: F64, color: Str) {
  reach = 1.0 - (1.0 - age).powi(3)
  pen.global_alpha = 1.0 - age * age
  for _ in 0..14 {
    pen.rotate(tau / 14.0)
    line(pen, [(reach * (0.6 + 0.4 * age), 0.0), (reach, 0.0)], 0.035, color)
    disc(pen, 0.5 * reach, 0.11 * reach, 0.022, color)
  }
}

// The village's flag, for the orange at the origin.
pub fn flag(pen: Pen, seconds: F64) {
  wave = 0.06 * (seconds * 4.0).sin()
  line(pen, [(0.0, -0.88), (0.0, -1.85)], 0.06, cream)
  polygon(
    pen,
    [(0.0, -1.85), (1.05, -1.85 + wave), (0.82, -1.57), (1.05, -1.3 + wave), (0.0, -1.3)],
    "#d8433b",
  )
  polygon(pen, [(0.16, -1.4), (0.16, -1.57), (0.52, -1.76), (0.68, -1.62), (0.68, -1.4)], "#ffd84d")
  for (x, y) in [(0.32, -1.5), (0.53, -1.57)] { disc(pen, x, y, 0.05, "#d8433b") }
}
