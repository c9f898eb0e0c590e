import ./samples { full_heap, heap_of, ragged_heap }

const hall = Room { number: 99, kind: :hall }

test "a dimple opens only when all four of its oranges are there" {
  var heap = heap_of(2, [Spot(0, 0, 0), Spot(1, 0, 0), Spot(0, 1, 0)])
  expect heap.dimples() == [Spot(1, 1, 0)] and heap.missing() == 2
  expect not heap.settle(Spot(0, 0, 1), hall)
  expect heap.settle(Spot(1, 1, 0), hall)
  expect heap.dimples() == [Spot(0, 0, 1)]
}

test "an orange can't go off the tray, or where another is" {
  var heap = heap_of(2, [Spot(0, 0, 0)])
  expect not heap.settle(Spot(2, 0, 0), hall)
  expect not heap.settle(Spot(0, 0, 0), hall)
}

test "a corner has three doors, the top has four, and the heart has twelve" {
  heap = full_heap(4)
  expect [Spot(0, 0, 0), Spot(0, 0, 3), Spot(1, 1, 1)].map(at => heap.doors(at).size) == [3, 4, 12]
}

test "an unfinished heap always has a dimple" (choices: List<u8>) {
  heap = ragged_heap(choices)
  expect heap.dimples().is_empty() == (heap.missing() == 0)
}

test "an orange with nothing on it just leaves" {
  var heap = heap_of(2, [Spot(0, 0, 0), Spot(1, 0, 0)])
  expect heap.chute(Spot(1, 0, 0)) == [Spot(1, 0, 0)]
  expect heap.sell(Spot(1, 0, 0)).number == 1
  expect heap.rooms.keys() == [Spot(0, 0, 0)]
}

test "selling a corner rolls its whole ridge down" {
  var heap = full_heap(3)
  expect heap.chute(Spot(2, 2, 0)) == [Spot(2, 2, 0), Spot(1, 1, 1), Spot(0, 0, 2)]
  expect heap.sell(Spot(2, 2, 0)).number == 8
  expect heap.rooms[Spot(2, 2, 0)] == Room { number: 12, kind: :hall, tumbles: 1 }
  expect heap.rooms[Spot(1, 1, 1)] == Room { number: 13, kind: :hall, tumbles: 1 }
  expect heap.dimples() == [Spot(0, 0, 2)]
}

test "of two equally high oranges, the newer rolls" {
  tray = pyramid(3)[..9].list()
  (left, right, sold) = (Spot(0, 0, 1), Spot(1, 0, 1), Spot(1, 0, 0))
  expect heap_of(3, tray + [left, right]).chute(sold) == [sold, right]
  expect heap_of(3, tray + [right, left]).chute(sold) == [sold, left]
}

test "of several lines to the top, the straightest rolls, and a tie goes to the far corner" {
  columns = each(
    [0, 0, 0, 0, 0, 0],
    [1, 0, 0, 0, 0, 0],
    [2, 1, 1, 0, 0, 0],
    [3, 2, 2, 1, 1, 0],
    [4, 3, 3, 2, 1, 0],
    [5, 4, 3, 2, 1, 0],
  )

  // The same line rolls on each of the pyramid's four faces.
  face = each(0..4)
  line = List.filled_by(6, layer => {
    edge = if face < 2 { 0 } else { 5 - layer }
    if face % 2 == 0 {
      Spot(columns[layer], edge, layer)
    } else {
      Spot(edge, columns[layer], layer)
    }
  })

  expect full_heap(6).chute(line[0]) == line
}

// The oranges that would come down if nothing filled the gap, found without `bears_on`.
fn undermined(heap: Heap, sold: Spot) -> List<Spot> {
  var fallen: List<Spot> = [sold]
  for at in pyramid(heap.side) {
    if heap.has(at) and at.below().any(under => fallen.has(under)) { fallen.push(at) }
  }

  fallen
}

test "the highest unsupported orange moves last, and only the sold room is lost" (
  choices: List<u8>,
  pick: u8,
) {
  before = ragged_heap(choices)
  sold = pyramid(5)[Int(pick) % 25]
  chute = before.chute(sold)
  expect chute.all(at => undermined(before, sold).has(at))
  expect chute.last()?.layer == undermined(before, sold).map(at => at.layer).max()

  var after = copy before
  bought = after.sell(sold)
  numbers = after.rooms.values().map(room => room.number) + [bought.number]
  expect numbers.sorted() == before.rooms.values().map(room => room.number)
}
