import ../rules/samples { after_plain_turns }
import ./layout { at_rest }

test "a bubble counts what a room does for its neighbors too" {
  // This is the page's first day, which is drawn in playing.tests. Slot 0 has a pantry.
  gains = for_dimples(Game(:barrow, 8), 0).map(piece => piece.shape)
  expect gains == [
    :dimple_bubble(Spot(3, 2, 0), 0),
    :dimple_bubble(Spot(2, 3, 0), 0),
    :dimple_bubble(Spot(3, 3, 0), 0),
    // It feeds two bedrooms, and covers a side of each.
    :dimple_bubble(Spot(0, 1, 1), 8),
    // It feeds and covers one bedroom, but takes some of the lookout's sky.
    :dimple_bubble(Spot(1, 1, 1), 3),
  ]
}

// The column, the row and the number of each bubble in the opening view, from the worst to the
// best.
fn polish_gains(game: Game) -> List<(Int, Int, Int)> {
  view = Camera(camera.Angle {}, game.heap.side, 912.0, 628.0)
  shown = polishes_showing(at_rest(game.heap) + for_polishes(game), view, none)
  shown.map(it => (it.at.column, it.at.row, it.gain)).sorted_by(it => (it.2, it.1, it.0))
}

test "an orange's bubble compares its sale with the present one" {
  expect polish_gains(Game(:barrow, 8))
    == [(1, 3, -5), (0, 2, -1), (0, 0, 0), (1, 0, 0), (2, 0, 0), (3, 0, 0), (0, 1, 0), (0, 3, 1)]
  gains = polish_gains(after_plain_turns(:square, 2, 14))
  expect gains.size == 13 and gains[0] == (4, 3, -18) and gains[12] == (2, 0, 9)
  expect polish_gains(after_plain_turns(:square, 2, 2)).has((4, 3, 11))
}
