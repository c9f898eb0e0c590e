import ../rules/game { Game, Turn }
import ../rules/spot { pyramid }
import ./playback { Playback }

// The center of what the hand is pointing at.
fn Rubbing.wanted(self, seconds: F64) -> Vector {
  piece = @pieces(seconds)[0]
  :hand(hand) = piece.shape else panic("the hand comes first")
  piece.center - hand.reach * layout.pointing_distance
}

test "the hand crosses between any two oranges without a jump, and goes round the heap" {
  side = each(4, 5, 6)
  rim = pyramid(side).filter(at => at.is_on_rim(side))
  for from in rim {
    for target in rim.filter(at => at != from) {
      polish = Rubbing { shopper: Shopper { number: 0, target, turns_left: 1 }, from, side }
      var last = center_of(from, side)
      for frame in 0..=100 {
        now = polish.wanted(duration * F64(frame) / 100.0)
        expect (now - last).length() < 1.0
        expect max(now.x.abs(), now.y.abs()) > F64(side - 1) - 0.001
        last = now
      }

      expect (last - center_of(target, side)).length() < 0.001
    }
  }
}

test "each sound is heard once, whatever the frame rate" {
  frames = each(1, 8, 114)
  var heard = List<Cue>()
  for n in 0..frames {
    heard += cues.between(
      timed_cues,
      duration * F64(n) / F64(frames),
      duration * F64(n + 1) / F64(frames),
    )
  }

  expect heard == [:squeak, :squeak, :ting]
}

test "the polished orange, and no other, gleams through each turn until it's carried off" {
  at = Spot(1, 3, 0)
  var game = Game(:barrow, 8).after_polish(at) else panic("a polish was refused")
  for turns in 1..=4 {
    turn = Turn { slot: 0, at: game.heap.dimples()[0] }
    acted = Playback(game.after_settling(turn) else panic("a dimple was refused"), turn.at)
    gleaming = acted.pieces(acted.duration()).filter_map(piece => {
      if piece.shape is :orange(fruit) and fruit.is_polished { fruit.at } else { none }
    })

    expect gleaming == if turns <= 3 { [at] } else { List<Spot>() }
    game = game.after_turn(turn) else panic("a dimple was refused")
  }
}
