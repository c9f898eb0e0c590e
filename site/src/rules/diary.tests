import ./spot { Spot }

test "a saved move that breaks the rules is skipped" {
  spots = [Spot(0, 0, 3), Spot(Int.max_value(), Int.min_value(), 1), Spot(3, 3, 0)]
  heap = Diary { moves: spots.map(at => Move { slot: 0, at }) }.replay().heap
  expect heap.rooms.size == 18 and heap.has(Spot(3, 3, 0))
}

test "any diary at all gives a game that can go on" (diary: Diary) {
  game = diary.replay()
  expect not game.is_sale_due() and game.is_over() == game.heap.dimples().is_empty()
}

test "each stall keeps its most cheer and its most stars" {
  var diary = Diary {}
  diary.record(120, 3)
  diary.record(140, 2)
  diary.stall = :square
  diary.record(200, 1)
  expect diary.best_at(:barrow) == Best { stall: :barrow, cheer: 140, stars: 3 }
  expect diary.best_at(:arcade) is none
}
