import browser
import ../paint/brush { placed }
import ../paint/orange
import ../rules/room { Kind, Room }
import ../scene/camera { Angle }

// A small picture of one kind of room. It's as wide as the CSS variable --portrait says.
pub view Portrait(kind: Kind) {
  <canvas
    key={kind}
    class="portrait"
    width="192"
    height="192"
    aria-hidden="true"
    on.mount={keep_painted(element, kind)}
  ></canvas>
}

// After its graphics restart, the browser gives the canvas back empty.
fn keep_painted(canvas: HTMLCanvasElement, kind: Kind) {
  paint(canvas, kind)
  canvas.on_contextrestored(_ => paint(canvas, kind))
}

fn paint(canvas: HTMLCanvasElement, kind: Kind) {
  pen = canvas.get_context("2d") else return
  pen.line_cap = :round
  pen.line_join = :round

  // These numbers give oranges with no leaf, which wouldn't fit.
  room = Room { number: 3 * Int(kind) + 1, kind }
  placed(pen, 96.0, 96.0, 93.0, () => orange.paint(pen, room, Angle {}, 0.0))
}
