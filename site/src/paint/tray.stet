// The round table and the wooden tray, which turn with the heap.
import browser
import ../scene/camera { Camera }
import ../scene/space { tray_reach, up }
import ./brush { Pen, block, disc, placed, stroke }

// Runs `paint` flat on the level `height`, in the table's own units and directions.
pub fn lying_flat(pen: Pen, camera: Camera, height: F64, paint: fn()) {
  middle = camera.project(up(height))
  placed(pen, middle.x, middle.y, camera.scale, () => {
    pen.scale(1, camera.angle.pitch.sin())
    pen.rotate(camera.angle.yaw)
    paint()
  })
}

const thickness = 0.5

pub fn paint(pen: Pen, camera: Camera, side: Int) {
  reach = tray_reach(side)
  skirt(pen, camera, reach * 1.72)
  lying_flat(pen, camera, -thickness, () => {
    gingham(pen, reach * 1.72)
    board(pen, reach + 0.25, "#0c253840")
  })

  // A stack of thin boards gives the tray sides that have round corners.
  for slice in reverse 1..=6 {
    color = if slice > 4 { "#6b3f1f" } else { "#8a5429" }
    lying_flat(pen, camera, -thickness * F64(slice) / 6.0, () => board(pen, reach, color))
  }

  lying_flat(pen, camera, 0.0, () => {
    board(pen, reach, "#dba869")
    board(pen, reach - 0.28, "#c08a4d")
    hollows(pen, side)
  })
}

fn skirt(pen: Pen, camera: Camera, radius: F64) {
  middle = camera.project(up(-thickness))
  placed(
    pen,
    middle.x,
    middle.y,
    camera.scale * radius,
    () => block(pen, -1.0, 0.0, 2.0, 9.0, "#27597a"),
  )
}

fn gingham(pen: Pen, radius: F64) {
  disc(pen, 0.0, 0.0, radius, "#35749b")
  pen.clip()
  for n in -5..=5 {
    offset = (F64(n) - 0.25) * radius / 5.0
    block(pen, offset, -radius, radius / 10.0, 2.0 * radius, "#ffffff1f")
    block(pen, -radius, offset, 2.0 * radius, radius / 10.0, "#ffffff1f")
  }
}

fn board(pen: Pen, reach: F64, color: Str) {
  pen.fill_style = color
  pen.begin_path()
  pen.round_rect(-reach, -reach, 2.0 * reach, 2.0 * reach, 0.8)
  pen.fill()
}

fn hollows(pen: Pen, side: Int) {
  for row in 0..side {
    for column in 0..side {
      disc(pen, F64(2 * column - side + 1), F64(2 * row - side + 1), 0.72, "#a8733b")
      stroke(pen, 0.06, "#d6a366")
    }
  }
}
