import ../rules/goals
import ../rules/samples { random_day }
import ../rules/spot { pyramid }
import ../rules/stall { Stall }

// Where each orange is drawn, to a thousandth of a radius, in the order of the rooms' numbers.
fn places(pieces: [Piece]) -> List<(Int, List<Int>)> {
  var found = List<(Int, List<Int>)>()
  for piece in pieces {
    :orange(fruit) = piece.shape else continue
    Vector { x, y, z } = piece.center
    found.push((fruit.room.number, [x, y, z].map(it => (1000.0 * it).round().to_int_clamped())))
  }

  found.sorted()
}

fn sales_of_day(seed: Int) -> List<Playback> {
  var game = Game(:barrow, seed), sales = List<Playback>()
  loop {
    turn = goals.grannys_turn(game) else return sales
    game = game.after_settling(turn) else panic("a dimple was refused")
    if game.is_sale_due() {
      sales.push(Playback(game, turn.at))
      game = game.after_sale()
    }
  }
}

test "a sale's last frame has every orange where the rules put it" {
  sales = sales_of_day(each(1..=6))
  expect sales.size == 5
  for sale in sales {
    sold = sale.settled.heap.rooms[sale.chute[0]]
    drawn = places(sale.pieces(sale.duration())).filter(it => it.0 != sold.number)
    expect drawn == places(layout.at_rest(sale.settled.after_sale().heap))
  }
}

test "oranges are seen to move from the bottom up, and lose their doors as they go" {
  for sale in sales_of_day(each(1..=6)) {
    var movers = List<Spot>(), seconds = drop_ends
    while seconds < sale.duration() {
      pieces = sale.pieces(seconds)
      for piece in pieces {
        :orange(fruit) = piece.shape else continue
        if piece.center != center_of(fruit.at, 4) and not movers.has(fruit.at) {
          movers.push(fruit.at)
        }
      }

      centers = pieces.filter_map(orange_of).map(it => it.1)
      empty = movers.filter(at => not centers.has(center_of(at, 4)))
      expect not pieces.any(
        piece => piece.shape is :door(a, b, _) and (empty.has(a) or empty.has(b))
      )
      seconds += 0.1
    }

    expect movers == sale.settled.chute()
  }
}

// The oranges that aren't where they were in the earlier frame, by the spots that they started at.
fn in_motion(earlier: [Piece], later: [Piece]) -> List<Spot> {
  centers = Map.of(earlier.filter_map(orange_of), it => it)
  later.filter_map(orange_of).filter(it => it.1 != centers[it.0]).map(it => it.0)
}

fn orange_of(piece: Piece) -> (Spot, Vector)? {
  :orange(fruit) = piece.shape else return none
  (fruit.at, piece.center)
}

test "on every stall, the fruit rolls one at a time, the highest last, to where the turn ends" {
  (stall, longest) = each((Stall.barrow, 2), (Stall.square, 3), (Stall.arcade, 4))
  var most_rolls = 0
  for played in [1, 2, 3].flat_map(seed => random_day(stall, seed)) {
    acted = Playback(played.settled, played.turn.at)
    var rolled = List<Spot>(), seconds = drop_ends
    while seconds < acted.duration() {
      moving = in_motion(acted.pieces(seconds), acted.pieces(seconds + 0.001))
      rolling = moving.filter(at => at.layer > 0)
      expect rolling.size <= 1
      if rolling.first() is some(at) and rolled.last() != at { rolled.push(at) }
      seconds += 0.1
    }

    has_sale = played.after.sold.size > played.before.sold.size
    expect rolled == played.settled.chute().filter(at => has_sale and at.layer > 0)
    drawn = places(acted.pieces(acted.duration()))
    expect drawn.filter(it => it.0 != played.after.sold.last()?.number)
      == places(layout.at_rest(played.after.heap))
    most_rolls = max(most_rolls, rolled.size)
  }

  expect most_rolls == longest
}

fn are_apart(a: Vector, b: Vector, radii: F64) -> Bool { (a - b).length().is_near(radii, 0.000001) }

// This measures the frame, and doesn't ask which oranges are meant to be moving.
test "in every frame, oranges at rest share a door exactly if they touch, and are dark only if buried" {
  stall = each(Stall.barrow, Stall.square, Stall.arcade)
  centers = Map.of(pyramid(stall.side), at => (at, center_of(at, stall.side)))
  for played in random_day(stall, 1) {
    acted = Playback(played.settled, played.turn.at)
    var seconds = 0.035
    while seconds < acted.duration() {
      var resting = Map<Spot, Fruit>(), doors = List<(Spot, Spot, Bool)>()
      for piece in acted.pieces(seconds) {
        match piece.shape {
          :orange(fruit) => for at, center in centers {
            if are_apart(piece.center, center, 0.0) { resting[at] = fruit }
          }
          :door(a, b, is_buried) => doors.extend([(a, b, is_buried), (b, a, is_buried)])
          else => {}
        }
      }

      var expected = Set<(Spot, Spot, Bool)>()
      for a, fruit in resting {
        touching = resting.keys().filter(b => are_apart(centers[a], centers[b], 2.0))
        expect fruit.is_buried == (touching.count(b => b.layer >= a.layer) == 8)
        for b in touching {
          expected.add((a, b, fruit.is_buried or resting[b].is_buried))
        }
      }

      expect doors.size == expected.size and Set.of(doors) == expected
      seconds += 0.1
    }
  }
}

test "an orange that has rolled into its place has its doors before the sale is over" {
  sale = sales_of_day(8)[0]
  gap = sale.chute[0]
  doors = sale.pieces(sale.duration()).count(it => it.shape is :door(a, b, _) and [a, b].has(gap))
  expect doors == sale.settled.after_sale().heap.doors(gap).size
}

test "each sound comes once, however the frames fall" {
  sale = sales_of_day(8)[0]
  split = each(drop_ends, pull_starts, 2.0)
  heard = cues.between(sale.timed_cues(), 0.0, split) + cues.between(sale.timed_cues(), split, 9.0)
  expect heard.count(cue => cue is :thud(_)) == sale.chute.size
  expect heard.filter(cue => cue is not :thud(_)) == [:squeak, :till]
}
