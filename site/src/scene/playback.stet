// Acts out a turn that the rules have already decided. The new orange drops in, and if a sale is
// due, the hand pulls its orange out and the others roll down one at a time.
import math { pi, tau }
import ../rules/game { Game }
import ../rules/spot { Spot }
import ./cues { Cue }
import ./layout { Fruit, Hand, Piece }
import ./space { Vector, center_of, outward, up }

// These times are in seconds.
const drop_ends = 0.4
const pull_starts = 1.1
const rolls_start = 1.75
const roll_time = 0.42
const pause_at_end = 0.5

// `settled` is the game between the two halves of the turn, and `chute` is empty if nothing is
// sold.
pub data Playback { settled: Game, placed: Spot, chute: List<Spot>, still: List<Piece> }

pub fn Playback.new(settled: Game, placed: Spot) -> Playback {
  chute = if settled.is_sale_due() { settled.chute() } else { List<Spot>() }
  Playback {
    settled,
    placed,
    chute,
    still: layout.at_rest(settled.heap, polished: settled.polished())
      + layout.pointing_hand(settled),
  }
}

// When the orange at this position in the chute begins to roll.
fn roll_starts(position: Int) -> F64 { rolls_start + roll_time * F64(position - 1) }

fn roll_ends(position: Int) -> F64 { roll_starts(position) + roll_time }

pub fn Playback.duration(self) -> F64 {
  if @chute.is_empty() { drop_ends } else { roll_starts(@chute.size) + pause_at_end }
}

pub fn is_pulling(seconds: F64) -> Bool { seconds >= pull_starts }

pub fn Playback.timed_cues(self) -> List<(F64, Cue)> {
  var timed: List<(F64, Cue)> = [
    (drop_ends / 2.0, :thud(@placed.layer)),
    (drop_ends, if @settled.is_over() { :fanfare } else { :squeak }),
  ]
  for position, at in @chute {
    if position == 0 {
      timed.push((pull_starts, :till))
    } else {
      timed.push((roll_ends(position), :thud(at.layer - 1)))
    }
  }

  timed
}

pub fn Playback.pieces(self, seconds: F64) -> List<Piece> {
  gaps = @gaps(seconds)
  buried = @still_buried(gaps)
  @still.filter_map(piece => @moved(piece, seconds, gaps, buried)) + @leavers(seconds)
}

// The heap's spots that have no orange at rest in them just now.
fn Playback.gaps(self, seconds: F64) -> List<Spot> {
  if seconds < drop_ends { return [@placed] }
  var gaps = List<Spot>()
  for position, at in @chute {
    is_refilled = position + 1 < @chute.size and seconds >= roll_ends(position + 1)
    if @has_left(at, seconds) and not is_refilled { gaps.push(at) }
  }

  gaps
}

fn Playback.still_buried(self, gaps: [Spot]) -> List<Spot> {
  uncovered = gaps.flat_map(gap => gap.below() + gap.beside())
  @still.filter_map(piece => {
    :orange(fruit) = piece.shape else return none
    if fruit.is_buried and not uncovered.has(fruit.at) { fruit.at } else { none }
  })
}

// Whoever lived in the sold orange floats away on the breeze.
fn Playback.leavers(self, seconds: F64) -> List<Piece> {
  sold = @chute.first() else return []
  room = @settled.heap.rooms[sold]
  if room.kind == :hall or not is_pulling(seconds) { return [] }
  (side, aloft) = (@settled.heap.side, seconds - pull_starts)
  drift = outward(sold, side) * (0.6 + 1.2 * aloft) + up(0.5 + 2.5 * aloft + aloft.powi(3))
  [Piece { shape: :leaver(room), center: center_of(sold, side) + drift }]
}

fn Playback.moved(self, piece: Piece, seconds: F64, gaps: [Spot], buried: [Spot]) -> Piece? {
  match piece.shape {
    :orange(fruit) =>
      @moved_fruit(Fruit { ..fruit, is_buried: buried.has(fruit.at) }, piece.center, seconds)
    // Rooms that aren't touching have no door.
    :door(a, b, _) if gaps.has(a) or gaps.has(b) => none
    :door(a, b, _) => Piece { ..piece, shape: :door(a, b, buried.has(a) or buried.has(b)) }
    // The hand shares its orange's center, and so is painted just after it.
    :hand(hand) if is_pulling(seconds) => Piece {
      shape: :hand(Hand { ..hand, is_holding: true }),
      center: center_of(@chute[0], @settled.heap.side) + @pulled(seconds),
    }
    else => piece
  }
}

fn Playback.has_left(self, at: Spot, seconds: F64) -> Bool {
  if at == @placed and seconds < drop_ends { return true }
  position = @chute.find(at) else return false
  if position == 0 { is_pulling(seconds) } else { seconds >= roll_starts(position) }
}

fn Playback.moved_fruit(self, fruit: Fruit, home: Vector, seconds: F64) -> Piece {
  if not @has_left(fruit.at, seconds) { return Piece { shape: :orange(fruit), center: home } }
  if seconds < drop_ends {
    return Piece { shape: :orange(fruit), center: home + up(bounce(seconds / drop_ends)) }
  }

  position = @chute.find(fruit.at) else panic("only the chute moves after the drop")
  if position == 0 {
    return Piece { shape: :orange(vacated(fruit)), center: home + @pulled(seconds) }
  }

  share = min((seconds - roll_starts(position)) / roll_time, 1.0).powi(2)
  gap = center_of(@chute[position - 1], @settled.heap.side)
  Piece { shape: :orange(Fruit { ..fruit, spin: tau * share }), center: home.toward(gap, share) }
}

// The mice jump out before their orange is carried off.
fn vacated(take fruit: Fruit) -> Fruit {
  fruit.room.kind = :hall
  fruit
}

fn Playback.pulled(self, seconds: F64) -> Vector {
  outward(@chute[0], @settled.heap.side) * (12.0 * (seconds - pull_starts).powi(3))
}

// The height of an orange that falls, and hops once.
fn bounce(share: F64) -> F64 {
  if share < 0.55 {
    1.5 * (1.0 - (share / 0.55).powi(2))
  } else {
    0.2 * (pi * (share - 0.55) / 0.45).sin()
  }
}
