// The marks that explain a move.
import browser
import ../words
import ./brush { Pen, cream, disc, ink, placed, stroke, trace_circle }

pub const good = "#1f6b45"
pub const bad = "#c0262d"

// Text is centered on (x, y). It's set large and scaled down, since browsers round up a tiny font.
pub fn label(pen: Pen, text: Str, x: F64, y: F64, height: F64, color: Str) {
  placed(pen, x, y, height / 32.0, () => {
    pen.font = "bold 32px system-ui, sans-serif"
    pen.text_align = :center
    pen.fill_style = color
    pen.fill_text(text, 0, 11.5)
  })
}

pub fn dashed_ring(pen: Pen, radius: F64, width: F64, color: Str, seconds: F64) {
  pen.set_line_dash([0.22 * radius, 0.229 * radius])
  pen.line_dash_offset = -0.25 * seconds
  trace_circle(pen, 0.0, 0.0, radius)
  stroke(pen, width, color)
  pen.set_line_dash(List<F64>())
}

// A dimple's marker has a radius of 1, and says how the chosen room would change the cheer.
pub fn dimple(pen: Pen, gain: Int, seconds: F64) {
  disc(pen, 0.0, 0.0, 1.1, "#43230f40")
  dashed_ring(pen, 0.97, 0.08, "#ffffff", seconds)
  disc(pen, 0.0, 0.0, 0.8, cream)
  color = if gain > 0 { good } else if gain < 0 { bad } else { "#7d6a58" }
  label(pen, words.signed(gain), 0.0, 0.0, if gain.abs() < 10 { 0.8 } else { 0.64 }, color)
}
