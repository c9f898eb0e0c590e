import ../rules/goals

// Where each orange is drawn, to a thousandth of a radius, in the order of the rooms' numbers.
fn places(pieces: [Piece]) -> List<(Int, List<Int>)> {
  var found = List<(Int, List<Int>)>()
  for piece in pieces {
    :orange(fruit) = piece.shape else continue
    Vector { x, y, z } = piece.center
    found.push((fruit.room.number, [x, y, z].map(it => (1000.0 * it).round().to_int_clamped())))
  }

  found.sorted()
}

fn sales_of_day(seed: Int) -> List<Playback> {
  var game = Game(:barrow, seed), sales = List<Playback>()
  loop {
    move = goals.grannys_move(game) else return sales
    game = game.after_settling(move) else panic("a dimple was refused")
    if game.is_sale_due() {
      sales.push(Playback(game, move.at))
      game = game.after_sale()
    }
  }
}

test "a sale's last frame has every orange where the rules put it" {
  sales = sales_of_day(each(1..=6))
  expect sales.size == 5
  for sale in sales {
    sold = sale.settled.heap.rooms[sale.chute[0]]
    drawn = places(sale.pieces(sale.duration())).filter(it => it.0 != sold.number)
    expect drawn == places(layout.at_rest(sale.settled.after_sale().heap))
  }
}

test "oranges are seen to move from the bottom up, and lose their doors as they go" {
  for sale in sales_of_day(each(1..=6)) {
    var movers = List<Spot>(), seconds = drop_ends
    while seconds < sale.duration() {
      pieces = sale.pieces(seconds)
      for piece in pieces {
        :orange(fruit) = piece.shape else continue
        if piece.center != center_of(fruit.at, 4) and not movers.has(fruit.at) {
          movers.push(fruit.at)
        }
      }

      expect not pieces.any(
        piece => piece.shape is :door(a, b, _) and (movers.has(a) or movers.has(b))
      )
      seconds += 0.1
    }

    expect movers == sale.settled.chute()
  }
}

test "each sound comes once, however the frames fall" {
  sale = sales_of_day(8)[0]
  split = each(drop_ends, pull_starts, 2.0)
  cues = sale.cues(0.0, split) + sale.cues(split, 9.0)
  expect cues.count(cue => cue is :thud(_)) == sale.chute.size
  expect cues.filter(cue => cue is not :thud(_)) == [:squeak, :till]
}
