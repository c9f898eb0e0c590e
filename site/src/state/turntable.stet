// Which way the tray is turned.
import math { pi }
import ../scene/camera { Angle }

pub var angle = Angle {}

// A drag turns the tray at once. A button sets this instead, and the tray glides round to it.
var wanted_yaw = Angle {}.yaw

pub fn drag(across: F64, down: F64) {
  @angle.yaw -= across / 130.0
  @angle.pitch = (@angle.pitch + down / 260.0).clamp(0.15, 1.2)
  @wanted_yaw = @angle.yaw
}

pub fn turn_left() { @wanted_yaw += pi / 4.0 }

pub fn turn_right() { @wanted_yaw -= pi / 4.0 }

// Closes this share of the gap to where the tray should be.
pub fn glide(share: F64) { @angle.yaw = approach(@angle.yaw, @wanted_yaw, share) }

pub fn approach(now: F64, wanted: F64, share: F64) -> F64 {
  if (wanted - now).abs() < 0.002 { wanted } else { now + (wanted - now) * share }
}
