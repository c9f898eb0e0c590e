// Which way the tray is turned, and whether the player is peeking inside the heap.
import math { pi, tau }
import ../rules/spot { Spot }
import ../scene/camera { Angle }
import ../scene/space { center_of }

pub var angle = Angle {}

// A drag turns the tray at once. A button sets this instead, and the tray glides round to it.
var wanted_yaw = Angle {}.yaw

pub var is_peeking = false
pub var spread = 0.0

pub fn toggle_peek() { @is_peeking = not @is_peeking }

pub fn peek() { @is_peeking = true }

pub fn reset() {
  @is_peeking = false
  @angle = Angle {}
  @wanted_yaw = @angle.yaw
}

pub fn drag(across: F64, down: F64) {
  @angle.yaw -= across / 130.0
  tilt(down / 260.0)
  @wanted_yaw = @angle.yaw
}

pub fn tilt(radians: F64) { @angle.pitch = (@angle.pitch + radians).clamp(0.15, 1.2) }

pub fn turn_left() { @wanted_yaw += pi / 4.0 }

pub fn turn_right() { @wanted_yaw -= pi / 4.0 }

// Turns the tray the short way round, until this spot is nearly in front. It stays as it is if the
// spot is already within `slack` radians of the front.
pub fn face(at: Spot, side: Int, slack: F64 = 0.45) {
  center = center_of(at, side)
  if center.x == 0.0 and center.y == 0.0 { return }
  turn = (center.x.atan2(center.y) - @wanted_yaw + pi).floor_mod(tau) - pi
  if turn.abs() > slack { @wanted_yaw += turn - 0.4 * turn.sign() }
}

// Closes this share of the gap to where the tray should be.
pub fn glide(share: F64) {
  @angle.yaw = approach(@angle.yaw, @wanted_yaw, share)
  @spread = approach(@spread, if @is_peeking { 1.0 } else { 0.0 }, share)
}

pub fn approach(now: F64, wanted: F64, share: F64) -> F64 {
  if (wanted - now).abs() < 0.002 { wanted } else { now + (wanted - now) * share }
}
