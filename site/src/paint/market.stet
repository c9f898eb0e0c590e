// The market behind the stall. `hour` runs from 0 in the morning to 1 at dusk.
import browser
import math { pi }
import ./brush { Pen, block, disc, line, oval, placed, polygon, scatter }

data Color { red: F64, green: F64, blue: F64 }
Color is vector

fn Color.new(hex: Int) -> Color {
  Color { red: F64(hex >> 16), green: F64((hex >> 8) & 255), blue: F64(hex & 255) }
}

fn by_hour(hour: F64, morning: Int, afternoon: Int, dusk: Int) -> Text {
  (from, to, share) = if hour < 0.7 {
    (Color(morning), Color(afternoon), hour / 0.7)
  } else {
    (Color(afternoon), Color(dusk), (hour - 0.7) / 0.3)
  }

  mixed = from + (to - from) * share
  "rgb({mixed.red.round()} {mixed.green.round()} {mixed.blue.round()})"
}

pub fn street(pen: Pen, width: F64, height: F64, hour: F64) {
  horizon = height * 0.66
  sky = pen.create_linear_gradient(0, 0, 0, horizon)
  sky.add_color_stop(0, by_hour(hour, 0x9fd6e8, 0x8fb8de, 0x262456))
  sky.add_color_stop(1, by_hour(hour, 0xfff6dc, 0xffd9a0, 0xd9737a))
  pen.fill_style = sky
  pen.fill_rect(0, 0, width, height)
  sun(pen, width, height, hour)

  // The far row of houses is the taller and the paler.
  houses(
    pen,
    width,
    horizon,
    height * 0.125,
    100,
    by_hour(hour, 0xcfe0dd, 0xdcc4b8, 0x644675),
    hour,
  )
  houses(
    pen,
    width,
    horizon,
    height * 0.088,
    200,
    by_hour(hour, 0xb1cccb, 0xbfa6a8, 0x42345f),
    hour,
  )
  block(pen, 0.0, horizon - 1.0, width, height, by_hour(hour, 0x9dbbba, 0xa58f96, 0x2f284d))
}

// Dims all that's been painted so far, so that the rooms seem to glow in the evening.
pub fn dusk(pen: Pen, width: F64, height: F64, hour: F64) {
  block(pen, 0.0, 0.0, width, height, "rgb(36 18 66 / {(0.36 * hour.powi(5)).to_fixed(3)})")
}

fn sun(pen: Pen, width: F64, height: F64, hour: F64) {
  x = width * (0.14 + 0.76 * hour)
  y = height * (0.42 - 0.24 * (0.8 + hour * (pi - 0.95)).sin())
  for ring in 1..=3 {
    disc(pen, x, y, height * (0.045 + 0.025 * F64(ring)), "#fff3c424")
  }

  disc(pen, x, y, height * 0.045, by_hour(hour, 0xfffbe6, 0xfff0b8, 0xffb470))
}

fn houses(pen: Pen, width: F64, ground: F64, size: F64, seed: Int, color: Str, hour: F64) {
  glass = by_hour(hour, 0xdeebe6, 0xe8d2bd, 0xffcf78)
  for n in 0..=(width / size).to_int_clamped(0, 99) {
    wall = 1.1 + 1.1 * scatter(seed + n)
    gable = wall + 0.25 + 0.35 * scatter(seed - n)
    placed(pen, F64(n) * size, ground, size, () => {
      polygon(pen, [(-0.02, 0.0), (-0.02, -wall), (0.5, -gable), (1.02, -wall), (1.02, 0.0)], color)
      block(pen, 0.7, -gable, 0.12, 0.6, color)
      for pane in 0..4 {
        if scatter(seed + 7 * n + pane) < 0.4 { continue }
        block(
          pen,
          0.24 + 0.38 * F64(pane % 2),
          0.15 + 0.42 * F64(pane / 2) - wall,
          0.14,
          0.22,
          glass,
        )
      }
    })
  }
}

pub fn awning(pen: Pen, width: F64, height: F64, hour: F64) {
  stripe = height * 0.1
  for n in 0..=(width / stripe).to_int_clamped(0, 99) {
    color = if n % 2 == 0 { "#2f7d5b" } else { "#fff6df" }
    placed(pen, F64(n) * stripe, 0.0, stripe, () => {
      if n % 2 == 1 { bulb(pen, 0.8 + 0.35 * scatter(n), hour) }
      oval(pen, 0.5, 0.42, 0.5, 0.34, "#1b20302b")
      block(pen, 0.0, 0.0, 1.01, 0.36, color)
      oval(pen, 0.5, 0.35, 0.5, 0.34, color)
    })
  }
}

fn bulb(pen: Pen, cord: F64, hour: F64) {
  line(pen, [(0.0, 0.36), (0.0, cord)], 0.02, "#3c4a4a")
  for ring in 1..=3 {
    disc(
      pen,
      0.0,
      cord,
      0.08 + 0.07 * F64(ring),
      "rgb(255 214 120 / {(0.16 * hour.powi(4)).to_fixed(3)})",
    )
  }

  disc(pen, 0.0, cord, 0.08, "#ffeeb0")
}
