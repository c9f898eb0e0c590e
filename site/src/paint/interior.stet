// The inside of each kind of room, as it's seen through a round window with a radius of 1.
import browser
import ../rules/room { Kind }
import ./brush { Pen, block, cream, disc, line, oval, placed, polygon, stroke, trace_circle }
import ./mouse { Mouse }

pub table wallpaper(kind: Kind) -> Str {
  :hall     => "#7c3410"
  :bedroom  => "#3d4590"
  :lookout  => "#63bdec"
  :pantry   => "#3f8756"
  :playroom => "#d9548c"
  :parlor   => "#7d4aa0"
  :kitchen  => "#9c2f2a"
}

pub fn paint(pen: Pen, kind: Kind, mouse: Mouse) {
  disc(pen, 0.0, 0.04, 1.12, "#a8410a77")
  pen.save()
  disc(pen, 0.0, 0.0, 1.0, wallpaper(kind))
  pen.clip()
  oval(pen, 0.0, 0.92, 1.2, 0.4, "#e0a862")
  match kind {
    :hall => {}
    :bedroom => bedroom(pen, mouse)
    :lookout => lookout(pen, mouse)
    :pantry => pantry(pen, mouse)
    :playroom => playroom(pen, mouse)
    :parlor => parlor(pen, mouse)
    :kitchen => kitchen(pen, mouse)
  }

  pen.restore()
  trace_circle(pen, 0.0, 0.0, 1.02)
  stroke(pen, 0.11, "#ffedc2")
}

fn bedroom(pen: Pen, mouse: Mouse) {
  breath = mouse.sway(1.6)
  oval(pen, -0.36, 0.2, 0.56, 0.28, "#aeb9f0", tilt: -0.15)
  placed(pen, -0.28, -0.05, 0.34, () => {
    pen.rotate(-0.3)
    mouse.head(pen, are_eyes_shut: true)
  })

  oval(pen, 0.2, 0.72, 1.05, 0.52 + 0.025 * breath, "#e0524d", tilt: -0.2)
  stroke(pen, 0.11, cream)
  for (x, y) in [(-0.3, 0.62), (0.1, 0.45), (0.52, 0.38), (0.05, 0.8), (0.42, 0.68)] {
    disc(pen, x, y, 0.06, cream)
  }

  for (x, y, size) in [(0.36, -0.26, 0.07), (0.55, -0.5, 0.1)] {
    placed(pen, x, y + 0.04 * breath, size, () => {
      line(pen, [(-1.0, -1.0), (1.0, -1.0), (-1.0, 1.0), (1.0, 1.0)], 0.55, "#ffe58a")
    })
  }
}

fn lookout(pen: Pen, mouse: Mouse) {
  oval(pen, 0.5, 0.25, 0.38, 0.11, "#ffffff")
  disc(pen, 0.5, 0.16, 0.16, "#ffffff")
  mouse.stand(pen, -0.25, -0.12, 0.32, "#d8433b")
  placed(pen, -0.1, -0.14, 1.0, () => {
    pen.rotate(-0.35 + 0.14 * mouse.sway(0.7))
    block(pen, -0.03, -0.065, 0.35, 0.13, "#f4c542")
    block(pen, 0.28, -0.1, 0.42, 0.2, "#7a4520")
    block(pen, 0.68, -0.135, 0.16, 0.27, "#f4c542")
  })

  block(pen, -1.0, 0.48, 2.0, 0.09, "#7a4520")
  for n in -2..=2 { block(pen, 0.32 * F64(n) - 0.035, 0.5, 0.07, 0.5, "#7a4520") }
}

fn pantry(pen: Pen, mouse: Mouse) {
  block(pen, 0.1, -0.4, 0.9, 0.07, "#e0a862")
  disc(pen, 0.28, -0.52, 0.12, "#e0524d")
  disc(pen, 0.54, -0.51, 0.11, "#aeb9f0")
  mouse.stand(pen, -0.4, -0.08 + 0.015 * mouse.sway(9.0), 0.29, cream)
  polygon(pen, [(-0.25, 0.3), (0.82, 0.12), (0.82, 0.66), (-0.25, 0.78)], "#fbc92f")
  polygon(pen, [(-0.25, 0.3), (0.5, -0.14), (0.82, 0.12)], "#ffe887")
  for (x, y, radius) in [(0.02, 0.55, 0.08), (0.34, 0.4, 0.11), (0.62, 0.52, 0.07)] {
    disc(pen, x, y, radius, "#d9981a")
  }
}

fn playroom(pen: Pen, mouse: Mouse) {
  for n in -2..=2 {
    x = 0.3 * F64(n)
    color = if n % 2 == 0 { "#ffe58a" } else { "#9be3e0" }
    polygon(pen, [(x - 0.14, -0.8), (x + 0.14, -0.8), (x, -0.55)], color)
  }

  friend = Mouse { ..mouse, number: mouse.number + 1 }
  mouse.stand(pen, -0.42, 0.12 - 0.2 * mouse.sway(3.2).abs(), 0.23, "#3aa7a3")
  friend.stand(pen, 0.42, 0.12 - 0.2 * friend.sway(3.2).abs(), 0.23, "#ffd84d")
  disc(pen, 0.08 * mouse.sway(1.6), 0.68, 0.18, "#3d6fd0")
  stroke(pen, 0.04, cream)
}

fn parlor(pen: Pen, mouse: Mouse) {
  oval(pen, 0.36, -0.54, 0.15, 0.19, "#bfe3c9")
  stroke(pen, 0.06, "#f4c542")
  oval(pen, -0.38, 0.35, 0.48, 0.5, "#52306e")
  mouse.stand(pen, -0.36, -0.1, 0.29, "#3aa7a3")
  block(pen, 0.34, 0.45, 0.12, 0.5, "#7a4520")
  oval(pen, 0.4, 0.46, 0.5, 0.11, "#f7b6c2")
  line(pen, [(0.3, 0.3), (0.1, 0.12)], 0.08, cream)
  trace_circle(pen, 0.66, 0.22, 0.11)
  stroke(pen, 0.05, cream)
  oval(pen, 0.43, 0.25, 0.23, 0.2, cream)
  disc(pen, 0.43, 0.03, 0.05, "#f4c542")
  disc(pen, 0.43, 0.26, 0.07, "#3d6fd0")
}

fn kitchen(pen: Pen, mouse: Mouse) {
  mouse.stand(pen, -0.3, -0.04, 0.29, cream)
  block(pen, -0.43, -0.52, 0.26, 0.27, "#ffffff")
  for x in [-0.45, -0.3, -0.15] { disc(pen, x, -0.58, 0.125, "#ffffff") }
  oval(pen, 0.36, 0.48, 0.43, 0.36, "#33303b")
  oval(pen, 0.36, 0.25, 0.38, 0.12, "#ffab1f")
  stroke(pen, 0.06, "#625d6e")
  line(pen, [(0.36 + 0.14 * mouse.sway(3.0), 0.25), (0.16, -0.1)], 0.06, "#e0a862")
  for n in 0..3 {
    rise = (mouse.seconds * 0.3 + F64(n) / 3.0).floor_mod(1.0)
    disc(pen, 0.52 + 0.06 * (rise * 8.0).sin(), 0.1 - 0.75 * rise, 0.11 * (1.0 - rise), "#ffd98a")
  }
}
