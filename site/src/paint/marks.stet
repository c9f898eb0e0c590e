// The marks that explain a move.
import browser
import ../scene/arrows
import ../scene/bubbles { Bubble }
import ../scene/camera { Point, disc_share }
import ../words
import ./brush { Pen, around, cream, disc, ink, oval, placed, polygon, stroke, trace_circle }

const good = "#1f6b45"
const bad = "#c0262d"

// Text is centered on (x, y). It's set large and scaled down, since browsers round up a tiny font.
pub fn label(pen: Pen, text: Str, x: F64, y: F64, height: F64, color: Str) {
  placed(pen, x, y, height / 32.0, () => {
    pen.font = "bold 32px system-ui, sans-serif"
    pen.text_align = :center
    pen.fill_style = color
    pen.fill_text(text, 0, 11.5)
  })
}

pub fn dashed_ring(pen: Pen, radius: F64, width: F64, color: Str, seconds: F64) {
  pen.set_line_dash([0.22 * radius, 0.229 * radius])
  pen.line_dash_offset = -0.25 * seconds
  trace_circle(pen, 0.0, 0.0, radius)
  stroke(pen, width, color)
  pen.set_line_dash(List<F64>())
}

// A dimple's bubble has a radius of 1, and says how the chosen room would change the cheer.
pub fn dimple_bubble(pen: Pen, gain: Int, seconds: F64) {
  disc(pen, 0.0, 0.0, 1.0, "#fffaf0a6")
  dashed_ring(pen, 1.0, 0.07, "#ffffff", seconds)
  gain_disc(pen, gain, color_of(gain), "#ffffff")
}

// The bubble on an orange that can be polished. Like an arrow's, its two colors are swapped when
// it's behind the heap.
pub fn polish_bubble(pen: Pen, gain: Int, is_behind: Bool, is_tried: Bool) {
  // The red ring round the orange itself may be hidden.
  if is_tried { disc(pen, 0.0, 0.0, 0.84, bad) }
  (fill, trim) = if is_behind { ("#ffffff", color_of(gain)) } else { (color_of(gain), "#ffffff") }
  gain_disc(pen, gain, fill, trim)
  trace_circle(pen, 0.0, 0.0, disc_share)
  stroke(pen, 0.07, trim)
}

fn color_of(gain: Int) -> Str {
  if gain > 0 { good } else if gain < 0 { bad } else { "#7d6a58" }
}

fn gain_disc(pen: Pen, gain: Int, fill: Str, trim: Str) {
  disc(pen, 0.0, 0.0, disc_share, fill)
  label(pen, words.signed(gain), 0.0, 0.0, if gain.abs() < 10 { 0.62 } else { 0.5 }, trim)
}

const rolling = "#17508f"

// Circles an orange that will be sold, or one that will roll.
pub fn ring(pen: Pen, is_sold: Bool, seconds: F64) {
  trace_circle(pen, 0.0, 0.0, 0.97)
  stroke(pen, 0.14, if is_sold { bad } else { rolling })
  dashed_ring(pen, 0.97, 0.05, "#ffffff", seconds)
}

// `centers` follows the chute, and the arrows are numbered in the order that the oranges will move.
// Their two colors are swapped when they're behind the heap.
pub fn arrows(pen: Pen, centers: [Point], size: F64, are_behind: Bool, avoided: [Bubble]) {
  // A test can't read a digit from the canvas, so the numbering is claimed.
  claim before digit(_, place, _, number, _, _) {
    arrow(from: centers[number], to: centers[number - 1], middle: place) called
  }

  claim arrow.calls.size == max(centers.size - 1, 0) and digit.calls.size == arrow.calls.size

  (fill, trim) = if are_behind { ("#ffffff", rolling) } else { (rolling, "#ffffff") }
  middles = arrows.middles(centers, size, avoided)
  for i, middle in middles {
    arrow(pen, centers[i + 1], centers[i], middle, size, fill, trim)
  }

  // The digits come last, so that no arrow's head covers one.
  for i, middle in middles { digit(pen, middle, size, i + 1, fill, trim) }
}

fn arrow(pen: Pen, from: Point, to: Point, middle: Point, size: F64, fill: Str, trim: Str) {
  around(pen, middle, size, () => {
    pen.rotate((to.y - from.y).atan2(to.x - from.x))
    half: List<(F64, F64)> = [(-1.3, 0.9), (0.5, 0.9), (0.5, 1.55), (2.3, 0.0)]
    polygon(pen, half + half.reversed().map(it => (it.0, -it.1)), fill)
    pen.close_path()
    stroke(pen, 0.18, trim)
  })
}

fn digit(pen: Pen, middle: Point, size: F64, number: Int, fill: Str, trim: Str) {
  claim before label(_, text, _, _, _, _) { text == "{number}" }

  around(pen, middle, size, () => {
    disc(pen, 0.0, 0.0, 0.8, fill)
    label(pen, "{number}", 0.0, 0.0, 1.6, trim)
  })
}

// A tag with the cheer of the room at the origin.
pub fn worth(pen: Pen, cheer: Int) {
  disc(pen, 0.75, 0.7, 0.46, ink)
  label(pen, "{cheer}", 0.75, 0.7, 0.52, cream)
}

pub fn popup(pen: Pen, change: Int, age: F64) {
  height = -1.0 - 2.5 * age.sqrt()
  pen.global_alpha = 1.0 - age.powi(4)
  oval(pen, 0.0, height, 1.25, 0.8, cream)
  label(pen, words.signed(change), 0.0, height, 1.05, if change > 0 { good } else { bad })
}
