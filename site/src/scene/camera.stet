// How the table looks from where the player stands. There's no perspective, so every orange is a
// circle of the same size, and painting from the back to the front hides exactly what it should.
import ./space { Vector, layer_height, tray_reach }

// A position on the canvas, in CSS pixels. A greater depth is nearer to the player.
pub data Point { x: F64, y: F64, depth: F64 = 0.0 }

pub fn Point.distance_to(self, other: Point) -> F64 { (@x - other.x).hypot(@y - other.y) }

pub fn Point.moved(self, radians: F64, distance: F64) -> Point {
  Point { ..self, x: @x + distance * radians.cos(), y: @y + distance * radians.sin() }
}

// `yaw` turns the tray, and `pitch` is how steeply the player looks down. Both are in radians.
pub data Angle { yaw: F64 = 0.55, pitch: F64 = 0.5 }

// As `spread` goes from 0 to 1, the oranges shrink and the layers lift apart, to show what's
// inside.
pub data Camera { angle: Angle, origin: Point, scale: F64, spread: F64 = 0.0 }

fn lifted(height: F64, spread: F64) -> F64 { height + 0.4 * spread * max(height - 1.0, 0.0) }

// The awning takes this share of the canvas's height.
const awning_share = 0.1

// Frames a finished pyramid, so that the picture keeps its size as the heap grows and turns.
pub fn Camera.new(angle: Angle, side: Int, width: F64, height: F64, spread: F64 = 0.0) -> Camera {
  corner = tray_reach(side) * 2.0.sqrt()
  below = corner * angle.pitch.sin() + 0.7
  summit = lifted(1.0 + layer_height * F64(side - 1), spread)
  above = max(summit * angle.pitch.cos() + 1.9 - 0.8 * spread, below + 0.6)
  room = height * (1.0 - awning_share)
  scale = min(width / (2.0 * corner + 0.3), room / (above + below))
  y = height - room / 2.0 + (above - below) * scale / 2.0
  Camera { angle, origin: Point { x: width / 2.0, y }, scale, spread }
}

pub fn Camera.project(self, place: Vector) -> Point {
  Angle { yaw, pitch } = @angle
  across = place.x * yaw.cos() - place.y * yaw.sin()
  forward = place.x * yaw.sin() + place.y * yaw.cos()
  height = lifted(place.z, @spread)
  Point {
    x: @origin.x + @scale * across,
    y: @origin.y + @scale * (forward * pitch.sin() - height * pitch.cos()),
    depth: forward * pitch.cos() + height * pitch.sin(),
  }
}

// The heap glides into Peek inside and out of it. The pointer goes by the rules of Peek inside
// whenever it's spread at all, but the picture shows the inside only beyond a tenth of the way. So
// the two differ for a moment at one end of each glide, and never at rest.
pub fn Camera.is_spread(self) -> Bool { @spread > 0.0 }

pub fn Camera.shows_inside(self) -> Bool { @spread > 0.1 }

// Oranges are drawn a little small, which leaves room to see the doors between them.
pub fn Camera.orange_radius(self) -> F64 { (0.95 - 0.37 * @spread) * @scale }

// A bubble stays large enough to read on a small screen. This reaches to the edge of its pale ring.
pub fn Camera.bubble_radius(self) -> F64 { max(0.7 * @orange_radius(), 18.0) }

// The colored disc that has a bubble's number takes this share of its radius.
pub const disc_share = 0.64

pub fn Camera.disc_radius(self) -> F64 { disc_share * @bubble_radius() }

// An arrow's digit stays large enough to read too.
pub fn Camera.arrow_size(self) -> F64 { max(0.22 * @scale, 8.0) }
