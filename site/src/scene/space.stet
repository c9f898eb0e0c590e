// Where things are on the table. A unit is an orange's radius, and z points up from the middle of
// the tray.
import ../rules/spot { Spot }

pub const layer_height = 2.0.sqrt()

pub data Vector { x: F64 = 0.0, y: F64 = 0.0, z: F64 = 0.0 }
pub Vector is vector

pub fn Vector.length(self) -> F64 { (@x * @x + @y * @y + @z * @z).sqrt() }

pub fn Vector.toward(self, other: Vector, share: F64) -> Vector { self + (other - self) * share }

// Turns round the middle of the tray.
pub fn Vector.turned(self, radians: F64) -> Vector {
  (cos, sin) = (radians.cos(), radians.sin())
  Vector { x: @x * cos - @y * sin, y: @x * sin + @y * cos, z: @z }
}

pub fn up(height: F64) -> Vector { Vector { z: height } }

pub fn center_of(at: Spot, side: Int) -> Vector {
  Vector {
    x: F64(2 * at.column + at.layer - side + 1),
    y: F64(2 * at.row + at.layer - side + 1),
    z: 1.0 + layer_height * F64(at.layer),
  }
}

// Half the width of the tray.
pub fn tray_reach(side: Int) -> F64 { F64(side) + 0.35 }

// The way off the tray from a spot on its rim.
pub fn outward(at: Spot, side: Int) -> Vector {
  way = Vector { x: nearest_edge(at.column, side), y: nearest_edge(at.row, side) }
  way / way.length()
}

fn nearest_edge(position: Int, side: Int) -> F64 {
  if position == 0 { -1.0 } else if position == side - 1 { 1.0 } else { 0.0 }
}
