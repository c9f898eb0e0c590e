// Acts out a polish that the rules have already decided. A mouse rubs the orange until it gleams,
// and the hand crosses over to it.
import math { pi, tau }
import ../rules/game { Shopper }
import ../rules/spot { Spot }
import ./cues { Cue }
import ./layout { Piece }
import ./space { Vector, center_of, outward }

// These times are in seconds.
const hop_time = 0.25
const gleam_starts = 0.8
const rubbing_ends = 1.6
pub const duration = 1.9

// The shopper has been tempted away from the orange at `from`.
pub data Rubbing { shopper: Shopper, from: Spot, side: Int }

pub fn has_gleam(seconds: F64) -> Bool { seconds >= gleam_starts }

pub const timed_cues: List<(F64, Cue)> = [
  (hop_time, :squeak),
  (2.0 * hop_time, :squeak),
  (gleam_starts, :ting),
]

pub fn Rubbing.pieces(self, seconds: F64) -> List<Piece> {
  hand = @hand(eased((seconds - gleam_starts) / (duration - gleam_starts)))
  if seconds >= rubbing_ends { return [hand] }
  size = eased(min(seconds, rubbing_ends - seconds) / hop_time)
  [hand, Piece { shape: :polisher(size, seconds), center: center_of(@shopper.target, @side) }]
}

// It goes the short way along the rim, and draws back a little as it goes.
fn Rubbing.hand(self, share: F64) -> Piece {
  (start, end) = (center_of(@from, @side), center_of(@shopper.target, @side))
  turn = (end.y.atan2(end.x) - start.y.atan2(start.x) + pi).floor_mod(tau) - pi
  reach = swung(outward(@from, @side), outward(@shopper.target, @side), turn, share)
  Vector { x, y, z } = swung(start, end, turn, share)
  stretch = F64(@side - 1) / max(x.abs(), y.abs())
  on_rim = Vector { x: x * stretch, y: y * stretch, z }
  layout.hand_at(@shopper, on_rim + reach * (0.7 * (pi * share).sin()), reach)
}

fn swung(start: Vector, end: Vector, turn: F64, share: F64) -> Vector {
  start.toward(end.turned(-turn), share).turned(turn * share)
}

// Goes gently from 0 to 1, and stays there.
fn eased(share: F64) -> F64 { (1.0 - (pi * share.clamp(0.0, 1.0)).cos()) / 2.0 }
